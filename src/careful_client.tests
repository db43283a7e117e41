// A client that does what README.md asks and no more, in each of the ways that it allows. It goes
// only by its replies, and knows nothing of how they're graded.
import server/scenarios { Reply }
import ./contract { Contract }
import ./helpers/runs { Run, ids_on, is_bare_429 }

// What it does when a create fails. It may resend under its key, or look in the list first.
pub type Recovery = resend | look_then_resend | look_without_a_key

// What it does when a page is refused, or is empty.
pub type Reading = keep_the_cursor | start_again

pub type Task =
  | create(Recovery, Reading)
  | read_all(Reading)
  | create_while_reading(Recovery, Reading)  // after the first try at the first page
  | read_side_by_side(Reading, Reading)      // Two listings take turns.
  | create_batch(Recovery, Reading, Order)   // It sends three records before it recovers any.

pub type Order = oldest_first | newest_first

data Sent { reference: Text, key: Text?, status: Int }

// One trip through the list. `fruitless` counts the tries after each number of records, since any
// of the client's listings last reached the end.
data Listing {
  reading: Reading,
  cursor: Text = "",
  position: Int = 0,
  fruitless: Map<(Int, Int), Int> = Map(),  // by the client's `ends` and the position
  tries_with_cursor: Int = 0,
  shown: Set<Text> = Set(),
  end: ListingEnd? = none,
}

type ListingEnd = last_page | gave_up

pub type CarefulClient {
  run: Run,
  contract: Contract,
  clock_ms: Int = 0,
  allowed_at_ms: Map<Text, Int> = Map(),  // by reference, cursor or page
  sent: Int = 0,
  ends: Int = 0,           // How many of its listings have reached the end.
  tried: List<Text> = [],  // Its records, in the order of their last tries, as a report has them.
  shown: Set<Text> = Set(),
  pub readonly kept: Set<Int> = Set(),  // The ids on its pages.
  // Records that had no key, and that it dared not resend because the list was down too.
  stranded: List<Text> = [],
}

pub fn CarefulClient.new(take run: Run, take contract: Contract) -> CarefulClient {
  CarefulClient { run, contract }
}

pub fn CarefulClient.work(edit self, task: Task) {
  match task {
    :create(recovery, reading) => @create(recovery, reading)
    :read_all(reading) => {
      var listing = Listing { reading }
      while listing.end is none { @read_on(edit listing) }
    }
    :create_while_reading(recovery, reading) => {
      var listing = Listing { reading }
      @read_on(edit listing)
      @create(recovery, reading)
      while listing.end is none { @read_on(edit listing) }
    }
    :read_side_by_side(reading, other_reading) => {
      var one = Listing { reading }, other = Listing { reading: other_reading }
      while one.end is none or other.end is none {
        if one.end is none { @read_on(edit one) }
        if other.end is none { @read_on(edit other) }
      }
    }
    :create_batch(recovery, reading, order) => {
      var batch = List<Sent>()
      for _ in 0..3 { batch.push(@send_new(recovery)) }
      if order is :newest_first { batch.reverse() }
      for sent in batch { @recover(sent, recovery, reading) }
    }
  }
}

// Returns the records that it left in doubt before it had made its tries.
pub fn CarefulClient.left_in_doubt(self) -> List<Text> {
  @tried.filter(reference => @stranded.has(reference) and not @shown.has(reference))
}

// It waits only before it repeats the same work, and not a millisecond longer than it has to.
fn CarefulClient.wait_for(edit self, work: Str) {
  if @allowed_at_ms.get(work) is some(allowed_at_ms) and @clock_ms < allowed_at_ms {
    @clock_ms = @run.wait(allowed_at_ms - @clock_ms).int_at("clock_ms")
  }
}

fn CarefulClient.patiently(edit self, work: Str, send: fn(Run) -> Reply) -> Reply {
  @wait_for(work)
  reply = send(@run)
  expect reply.status() is 200 | 201 | 429 | 500 | 502..=504
  if reply.status() == 429 and not is_bare_429(reply) {
    @allowed_at_ms[work] = reply.int_at("retry_at_ms")
  }

  if reply.status() >= 500 { @allowed_at_ms[work] = @clock_ms + @contract.retry_wait_ms }
  reply
}

fn CarefulClient.create(edit self, recovery: Recovery, reading: Reading) {
  sent = @send_new(recovery)
  @recover(sent, recovery, reading)
}

fn CarefulClient.send_new(edit self, recovery: Recovery) -> Sent {
  @sent += 1
  reference = "A-{@sent}"
  key: Text? = if recovery is :look_without_a_key { none } else { "key {reference}" }
  Sent { reference, key, status: @send(reference, key) }
}

fn CarefulClient.send(edit self, reference: Str, key: Text?) -> Int {
  @tried.retain(other => other != reference)
  @tried.push(reference)
  @patiently(reference, run => run.create(reference, key)).status()
}

// It looks for one record at a time, and takes no notice of the others that it's shown.
fn CarefulClient.recover(edit self, sent: Sent, recovery: Recovery, reading: Reading) {
  Sent { reference, key, .. } = sent
  for attempt in 1..=@contract.tries {
    status = if attempt == 1 { sent.status } else { @send(reference, key) }
    if status == 201 { return }
    if status == 429 or recovery is :resend { continue }

    var listing = Listing { reading }
    while listing.end is none and not listing.shown.has(reference) { @read_on(edit listing) }
    if listing.shown.has(reference) { return }
    if key is none and listing.end == :gave_up and attempt < @contract.tries {
      return @stranded.push(reference)
    }
  }
}

fn CarefulClient.read_on(edit self, edit listing: Listing) {
  work = "page {listing.position}"
  @wait_for(work)
  reply = @patiently("cursor {listing.cursor}", run => run.list(listing.cursor))
  if reply.status() >= 500 { @allowed_at_ms[work] = @clock_ms + @contract.retry_wait_ms }
  if listing.cursor != "" { listing.tries_with_cursor += 1 }
  has_used_up_cursor = listing.tries_with_cursor == @contract.tries
  if reply.status() == 200 {
    ids = ids_on(reply)
    @kept.extend(ids)
    for index in 0..ids.size {
      reference = reply.text_at("records.{index}.fields.reference")
      listing.shown.add(reference)
      @shown.add(reference)
    }

    if reply.json_at("next") == "null" {
      listing.end = :last_page
      @ends += 1
      return
    }

    listing = Listing { ..listing, cursor: reply.text_at("next"), tries_with_cursor: 0 }
    if ids.last() is some(id) {
      listing.position = id
      return
    }
  }

  page = (@ends, listing.position)
  listing.fruitless.increment(page)
  if has_used_up_cursor or listing.fruitless.get(page) == @contract.tries { listing.end = :gave_up }
  if listing.reading is :start_again {
    listing = Listing { ..listing, cursor: "", position: 0, tries_with_cursor: 0 }
  }
}
