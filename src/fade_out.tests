import ./recordings { mono }

test "the tail holds back the last bytes and no more, and passes on the rest in order" (
  limit: u8,
  pieces: List<List<u8>>,
) {
  var tail = Tail(limit), taken = List<u8>(), released = List<u8>()
  for piece in pieces {
    taken.extend(piece)
    released.append(tail.push(piece))
    expect tail.held() == taken.last_items(limit)
    expect released + tail.held() == taken
  }
}

test "the tail's memory doesn't grow with the audio" {
  var tail = Tail(100)
  for _ in 0..1000 { _ = tail.push(List.filled(7, u8(1))) }
  expect tail.buffer.size < 220
}

// Fades mono audio whose last samples have these values.
fn faded(values: [Int], length: Size, end: Size, passages: [Span] = []) -> List<Int> {
  var audio = List<u8>()
  for value in values { mono.encoding.put(edit audio, value) }
  output = FadeOut { format: mono, length, end, protection: Protection(passages) }.apply(audio)
  List.filled_by(output.size / 2, index => mono.encoding.value(output, index))
}

test "a fade falls evenly to silence, and rounds toward zero" {
  expect faded([101, -101, 103, 101], 4, 50) == [75, -50, 25, 0]
  expect faded([-32_768], 1, 50) == [0]
  expect faded([], 0, 50) == []
}

test "a result that's shorter than the fade starts partway down" {
  expect faded([100, 100, 100], 10, 3) == [20, 10, 0]
}

test "protected samples stay as they are, and the others fade as if they hadn't" {
  (passage, expected) = each(
    (Span { start: 0, end: 45 }, [80, 60, 40, 20, 0]),
    (Span { start: 0, end: 46 }, [100, 60, 40, 20, 0]),
    (Span { start: 46, end: 48 }, [80, 100, 100, 20, 0]),
    (Span { start: 49, end: 99 }, [80, 60, 40, 20, 100]),
    (Span { start: 50, end: 99 }, [80, 60, 40, 20, 0]),
  )
  expect faded([100; 5], 5, 50, [passage]) == expected
}
