// A speaker's audio buffer, and the ledger of what became of each sample that reached it.
// Samples are known by their position in the stream, so the sound itself is never stored.

// The samples from `first` up to, but not including, `end`.
pub data Span { first: Size, end: Size } where first <= end

pub fn Span.size(self) -> Size { @end - @first }
pub fn Span.has(self, sample: Int) -> Bool { @first <= sample < @end }

fn Span.overlaps(self, other: Span) -> Bool { max(@first, other.first) < min(@end, other.end) }

fn Span.part_from(self, sample: Size) -> Span {
  Span { first: min(max(@first, sample), @end), end: @end }
}

// It's opaque so that the prover applies a rule about every sample wherever one is named.
spec fn times_held(spans: [Span], sample: Int) -> Int {
  opaque
  spans.count(span => span.has(sample))
}

spec fn count_before(spans: [Span], sample: Int) -> Int {
  spans.sum(span => max(min(span.end, sample) - span.first, 0))
}

// Spans that share no sample, and begin at `first` or later, have at most one for each position
// before `end`.
proof fn fit_between(spans: [Span], first: Size, end: Size) {
  require first <= end, every span in spans { first <= span.first }
  require every sample: Int { times_held(spans, sample) <= 1 }
  claim count_before(spans, end) <= end - first
  decreases end

  if first < end {
    fit_between(spans, first, end - 1)
    one_more_sample(spans, end - 1)
  }
}

proof fn one_more_sample(spans: [Span], sample: Size) {
  claim count_before(spans, sample + 1) == count_before(spans, sample) + times_held(spans, sample)
}

pub type Buffer {
  pub readonly capacity: Size,
  pub readonly cursor: Size = 0,  // the next sample to play
  pub readonly newest: Size = 0,  // the end of the latest audio that has arrived
  pub readonly delivered: Size = 0,
  pub readonly consumed: Size = 0,
  pub readonly late: Size = 0,       // dropped, since the cursor had passed them
  pub readonly no_room: Size = 0,    // dropped, since the buffer was full
  pub readonly duplicate: Size = 0,  // dropped, since the buffer already had them
  pub readonly skipped: Size = 0,    // dropped by a jump
  pub readonly buffered: Size = 0,
  pub readonly just_consumed: Size = 0,  // consumed in this step, and still taking up room
  spans: List<Span> = [],                // in no order, since packets overtake each other
}
  // Every delivered sample is counted exactly once.
  claim @delivered == @consumed + @late + @no_room + @duplicate + @skipped + @buffered
  claim @buffered == @spans.sum(span => span.size())
  claim @buffered + @just_consumed <= @capacity

  // No sample is held twice, or held again once the cursor has passed it.
  claim every sample: Int { @spans.count(span => span.has(sample)) <= 1 }
  claim every span in @spans { @cursor <= span.first and span.end <= @newest }

  // Once a sample has been kept, it's held until the cursor passes it, and never dropped for lack
  // of room.
  claim every pub method {
    every sample: Int {
      if (old self).holds(sample) and sample >= @cursor { @holds(sample) }
    }
  }

  claim every pub method except [receive] { @no_room == old @no_room }

pub fn Buffer.new(capacity: Size) -> Buffer { Buffer { capacity } }

pub fn Buffer.dropped(self) -> Int {
  claim @delivered == @consumed + result + @buffered

  @late + @no_room + @duplicate + @skipped
}

pub fn Buffer.holds(self, sample: Int) -> Bool { @spans.any(span => span.has(sample)) }

pub spec fn Buffer.held_before(self, sample: Int) -> Int { count_before(@spans, sample) }

// Frees the room of the samples that were consumed in the last step. They keep it until now, since
// that step's packets may have arrived before any of them was played.
pub fn Buffer.begin_step(edit self) { @just_consumed = 0 }

fn Buffer.has_room_for(self, samples: Span) -> Bool {
  samples.size() <= @capacity - @buffered - @just_consumed
}

fn Buffer.holds_any_of(self, samples: Span) -> Bool { @spans.any(span => span.overlaps(samples)) }

// Whether `receive` would drop this packet for lack of room.
pub fn Buffer.lacks_room_for(self, packet: Span) -> Bool {
  timely = packet.part_from(@cursor)
  not @has_room_for(timely) and not @holds_any_of(timely)
}

// Keeps the part of a packet that's still ahead of the cursor, if that's new and there's room for
// all of it. The television's packets are equal or apart, so one that repeats a sample has no new
// one.
pub fn Buffer.receive(edit self, packet: Span) {
  claim @delivered == old @delivered + packet.size()
  claim @late == old @late + max(min(packet.end, @cursor) - packet.first, 0)
  claim @cursor == old @cursor and @consumed == old @consumed and @skipped == old @skipped

  // That part is kept or dropped whole. It's a duplicate just if it repeats a sample, and otherwise
  // it's dropped just if it doesn't fit.
  spec ahead = max(packet.end - max(packet.first, old @cursor), 0)
  spec fits = old @buffered + old @just_consumed + ahead <= old @capacity
  spec is_new = every sample in packet.first..packet.end { not (old self).holds(sample) }
  claim @duplicate == old @duplicate + if is_new { 0 } else { ahead }
  claim @no_room == old @no_room + if is_new and not fits { ahead } else { 0 }

  // It fits if there's room for every sample from the cursor to the newest.
  claim @newest == max(old @newest, packet.end)
  claim if @newest - @cursor + @just_consumed <= @capacity { @no_room == old @no_room }

  // Whichever copy of a packet is first to fit fills its place, and the other changes nothing.
  claim every sample: Int {
    @holds(sample)
      == ((old self).holds(sample)
        or (is_new and fits and packet.has(sample) and sample >= @cursor))
  }

  // A speaker that asks `lacks_room_for` first is told just what will happen.
  claim (@no_room > old @no_room) == (old self).lacks_room_for(packet)

  timely = packet.part_from(@cursor)
  prove every span in @spans {
    if span.overlaps(timely) { @holds(max(span.first, timely.first)) }
  }

  @newest = max(@newest, packet.end)
  if timely.size() > 0 {
    if @holds_any_of(timely) {
      @duplicate += timely.size()
    } else if @has_room_for(timely) {
      @buffered += timely.size()
      add_span(edit @spans, timely)
    } else {
      proof fit_between(@spans + [timely], @cursor, @newest)
      @no_room += timely.size()
    }
  }

  @late += packet.size() - timely.size()
  @delivered += packet.size()
}

// Plays the next `count` positions of the stream. Returns how many had no sample, and were silent.
pub fn Buffer.play(edit self, count: Size) -> Size {
  claim @cursor == old @cursor + count
  claim @consumed == old @consumed + (old self).held_before(@cursor)
  claim @just_consumed == old @just_consumed + (@consumed - old @consumed)
  claim result == count - (@consumed - old @consumed)
  claim @delivered == old @delivered and @skipped == old @skipped

  @cursor += count
  played = remove_before(edit @spans, @cursor)
  @buffered -= played
  @consumed += played
  @just_consumed += played
  count - played
}

// Jumps forward to `sample`, and drops what it passes. Does nothing if the cursor is past it.
pub fn Buffer.skip_to(edit self, sample: Size) {
  claim @cursor == max(old @cursor, sample)
  claim @skipped == old @skipped + (old self).held_before(@cursor)
  claim @delivered == old @delivered and @consumed == old @consumed

  @cursor = max(@cursor, sample)
  passed = remove_before(edit @spans, @cursor)
  @buffered -= passed
  @skipped += passed
}

// It extends the span that it follows, if there is one, so that unbroken audio stays one span.
fn add_span(edit spans: List<Span>, added: Span) {
  if spans.find_where(span => span.end == added.first) is some(at) {
    spans[at] = Span { first: spans[at].first, end: added.end }
  } else {
    spans.push(added)
  }
}

// Returns how many samples it removed.
fn remove_before(edit spans: List<Span>, cursor: Size) -> Size {
  removed = spans.sum(span => span.size() - span.part_from(cursor).size())
  for edit span in spans { span = span.part_from(cursor) }
  spans.retain(span => span.size() > 0)
  removed
}
