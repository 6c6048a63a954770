import ./helpers/runs { finds_in, vigil_after }

fn sitting_after(verdicts: Str, id: Str = "first") -> Sitting {
  Sitting { id, vigil: vigil_after(verdicts) }
}

fn memory_of(verdicts: Str) -> Memory {
  var memory = Memory.of_new_vigil("first", 7, :glance)
  memory.follow(sitting_after(verdicts))
  memory
}

test "a vigil that's read back before every sky is the same as an unbroken one, and is then forgotten" {
  verdicts = "FFFMMFMFFMMFMFMF"
  var text = json.encode(Memory.of_new_vigil("first", 7, :glance))
  for i, is_found in finds_in(verdicts) {
    var memory = json.decode<Memory>(text)
    expect memory.bookmark
      == Bookmark { id: "first", vigil: vigil_after(verdicts[..i]), look: :glance }
    var sitting = memory.bookmark?.resume() else panic("it's remembered")
    sitting.vigil.record(is_found)
    memory.follow(sitting)
    text = json.encode(memory)
  }

  expect json.decode<Memory>(text).bookmark is none
}

test "another beginning leaves the remembered vigil alone, even with the same number" {
  var memory = memory_of("MM")
  memory.follow(sitting_after(each("M", "MMM", "M".repeat(16)), id: "second"))
  memory.forget("second")
  expect memory == memory_of("MM")
  memory.forget("first")
  expect memory.bookmark is none
}

test "a tab that's behind can't undo or change a verdict" {
  var memory = memory_of("FM")
  memory.follow(sitting_after(each("F", "FF", "MM", "FFM", "F".repeat(16))))
  expect memory == memory_of("FM")
}

test "a vigil that's been forgotten isn't remembered again by its next verdict" {
  var memory = Memory()
  memory.follow(sitting_after("M"))
  expect memory.bookmark is none
}

fn can_read(vigil: Str, look: Str = "look") -> Bool {
  text = "\{\"bookmark\":\{\"id\":\"first\",\"vigil\":{vigil},\"pace\":\"{look}\"}}"
  json.try_decode<Memory>(text)?.bookmark is not none
}

fn with_misses(count: Size) -> Text {
  "\{\"number\":7,\"finds\":[{List.filled(count, "false").join(",")}]}"
}

expect can_read(with_misses(0)) and can_read(with_misses(15))
expect not can_read(with_misses(16)) and not can_read(with_misses(17))
expect not can_read(with_misses(1), look: "stare")
expect not can_read(`{"number":1000000,"finds":[]}`) and not can_read(`{"number":-1,"finds":[]}`)
expect not can_read(`{"number":7}`) and not can_read(`{"number":7,"finds":null}`)
expect not can_read(`{"number":7,"finds":[1]}`) and not can_read(`{"number":7,"finds":[null]}`)

test "each sky's look can be taken once, and a repeated verdict doesn't give it back" {
  var memory = memory_of("F")
  expect memory.take_look(sitting_after("F"))
  memory.follow(sitting_after("F"))
  expect not memory.take_look(sitting_after("F"))
  memory.follow(sitting_after("FM"))
  expect memory.take_look(sitting_after("FM"))
}

test "a tab that's behind gets no look, and takes none from the next sky" {
  var memory = memory_of("FM")
  expect not memory.take_look(sitting_after(each("", "F", "FF")))
  expect memory == memory_of("FM")
}

test "a look brings with it the verdicts that couldn't be stored" {
  var memory = memory_of("F")
  expect memory.take_look(sitting_after("F")) and memory.take_look(sitting_after("FMM"))
  expect memory.bookmark
    == Bookmark { id: "first", vigil: vigil_after("FMM"), look: :glance, has_had_look: true }
}
