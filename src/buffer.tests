test "a lost packet is silence, and it's dropped if it turns up after its time" {
  var buffer = Buffer.new(100)
  buffer.receive(Span { first: 0, end: 10 })
  buffer.receive(Span { first: 20, end: 30 })
  expect buffer.play(14) == 4

  buffer.receive(Span { first: 10, end: 20 })
  expect buffer.late == 4
  expect buffer.play(11) == 0
  expect (buffer.delivered, buffer.consumed, buffer.dropped(), buffer.buffered) == (30, 21, 4, 5)
}

test "a packet that just fits is kept, and one more sample isn't" {
  var buffer = Buffer.new(10)
  buffer.receive(Span { first: 0, end: 10 })
  buffer.receive(Span { first: 10, end: 11 })
  expect (buffer.buffered, buffer.no_room) == (10, 1)
}

test "consumed samples keep their room until the next step, even after a jump" {
  var buffer = Buffer.new(10)
  buffer.receive(Span { first: 0, end: 10 })
  expect buffer.play(4) == 0
  buffer.skip_to(7)
  buffer.receive(Span { first: 10, end: 14 })
  buffer.receive(Span { first: 14, end: 17 })
  expect (buffer.consumed, buffer.buffered, buffer.no_room) == (4, 6, 4)

  buffer.begin_step()
  buffer.receive(Span { first: 17, end: 21 })
  expect (buffer.consumed, buffer.buffered, buffer.no_room) == (4, 10, 4)
}

test "a gap that's played through takes no room, and nor do a packet's late samples" {
  var buffer = Buffer.new(10)
  buffer.receive(Span { first: 0, end: 2 })
  expect buffer.play(6) == 4
  buffer.receive(Span { first: 2, end: 14 })
  expect (buffer.late, buffer.buffered, buffer.no_room) == (4, 8, 0)
}

test "a packet that's already buffered is a duplicate, whether or not there's room for it" {
  var buffer = Buffer.new(each(10, 100))
  buffer.receive(Span { first: 0, end: 10 })
  expect buffer.play(4) == 0
  buffer.receive(Span { first: 0, end: 10 })
  expect (buffer.late, buffer.duplicate, buffer.no_room, buffer.buffered) == (4, 6, 0, 6)
  expect buffer.play(20) == 14
  expect (buffer.delivered, buffer.consumed, buffer.dropped()) == (20, 10, 10)
}

type Few = Int where 0 <= it <= 12
type Action = receive(ahead: Few, size: Few) | play(Few) | skip(Few) | begin_step
type Fate = buffered | consumed | late | no_room | duplicate | skipped

// Follows each delivered sample by itself.
type Model { cursor: Int = 0, step_began_at: Int = 0, fates: List<(Int, Fate)> = [] }

fn Model.count(self, fate: Fate) -> Int { @fates.count(entry => entry.1 == fate) }
fn Model.holds(self, sample: Int) -> Bool { @fates.has((sample, :buffered)) }

fn Model.receive(edit self, first: Int, end: Int, capacity: Int) {
  consumed_in_step = @fates.count(entry => entry.1 == :consumed and entry.0 >= @step_began_at)
  var room = capacity - @count(:buffered) - consumed_in_step, is_taken = false
  for sample in max(first, @cursor)..end {
    room -= 1
    if @holds(sample) { is_taken = true }
  }

  timely: Fate = if is_taken { :duplicate } else if room < 0 { :no_room } else { :buffered }
  for sample in first..end {
    @fates.push((sample, if sample < @cursor { :late } else { timely }))
  }
}

fn Model.move_to(edit self, cursor: Int, fate: Fate) {
  @cursor = max(@cursor, cursor)
  for edit entry in @fates {
    if entry.1 == :buffered and entry.0 < @cursor { entry.1 = fate }
  }
}

test "the ledger matches a model that follows every sample" (actions: List<Action>) {
  var buffer = Buffer.new(10), model = Model {}
  for action in actions {
    near = max(model.cursor - 3, 0)
    match action {
      :receive(ahead, size) => {
        packet = Span { first: near + ahead, end: near + ahead + size }
        model.receive(packet.first, packet.end, 10)
        expect buffer.lacks_room_for(packet) == (model.count(:no_room) > buffer.no_room)
        buffer.receive(packet)
      }
      :play(count) => {
        before = model.count(:consumed)
        model.move_to(model.cursor + count, :consumed)
        expect buffer.play(count) == count - (model.count(:consumed) - before)
      }
      :skip(ahead) => {
        buffer.skip_to(near + ahead)
        model.move_to(near + ahead, :skipped)
      }
      :begin_step => {
        buffer.begin_step()
        model.step_began_at = model.cursor
      }
    }

    expect buffer.cursor == model.cursor and buffer.delivered == model.fates.size
    expect [
      buffer.buffered,
      buffer.consumed,
      buffer.late,
      buffer.no_room,
      buffer.duplicate,
      buffer.skipped,
    ] == Fate.all.map(fate => model.count(fate))
    for sample in near..near + 25 { expect buffer.holds(sample) == model.holds(sample) }
  }
}
