import shading { vec2 }

// How loud the call is, each time that the body hears it.
fn listen(take body: Body) -> List<Int> {
  var call = Call { caller: Slot(0), voice: :tit, motive: :sighting, from: vec2(0, 0), age: 1 }
  var heard = List<Int>()
  while not call.has_faded() {
    if call.reaches(body) { heard.push(call.loudness()) }
    body.tick()
    call.age += 1
  }

  heard
}

expect listen(Body(vec2(0, 0))) == [98]
expect listen(Body(vec2(0, 48))) == [41]
expect listen(Body(vec2(51, 0))) == []

test "a bird that flies through a ring hears it just once" (from: (i8, i8), to: (i8, i8)) {
  var body = Body(vec2(F32(from.0), F32(from.1)) / 4)
  body.head_for(vec2(F32(to.0), F32(to.1)) / 4, :darting)
  expect listen(body).size == 1
}
