// Saves the audio and the two lists.
part of main

// Saves what `fill` writes as the picture's edit, if one was asked for.
fn save_edl<E>(destination: cli.FileOrDash?, fill: fn(fn([u8]) fails io.Error) fails E | io.Error) {
  named = destination else return fill(_ => {})
  path = named.path()

  // `save_or_print` would print to these too, but would exit with 141 at a closed pipe, and not 3.
  if path is none or path?.display() is some("/dev/stdout" | "/dev/fd/1") {
    fill(text => io.write_stdout(text))
  } else {
    io.save_or_print(path, fill)
  }
}
