// One worker's progress on one chunk.
//
// A worker can't know whether a tremor is open at the start of its chunk until the earlier chunks
// are done, and if it waited, only one worker would ever be busy. So it guesses that none is, and
// scans ahead. When the truth arrives, it scans again only until it meets a block that it had
// entered in the right state.
import ./catalog { Checkpoint }
import ./detector { Leg, Rule }
import ./excerpt { Excerpt, Piece }
import ./protocol { Assignment, Config, Offer, WorkerId }
import ./record { Record, Span }
import ./single_pass { is_faithful }

// A fetch brings more than one block, so that the scan needn't wait for each reply.
const blocks_per_fetch = 4

pub type Job {
  pub readonly chunk: Span,
  pub readonly next: WorkerId?,
  ticks_spent: Int,
  margin_start: Size,
  excerpt: Excerpt?,                          // What has arrived, from `margin_start` on.
  known: Checkpoint?,                         // The latest state that isn't a guess.
  pub readonly confirmed: List<Frozen<Leg>>,  // The unpublished legs that lead up to `known`.
  guesses: Deque<Leg>,                        // The legs that were scanned ahead of it.
}

// Its samples are the record's, and its legs are faithful, even those that began with a wrong
// guess.
pub spec fn Job.is_sound(self, rule: Rule, record: Record) -> Bool {
  (if @excerpt is some(excerpt) { excerpt.is_from(record) })
    and (every leg in @confirmed { is_faithful(leg, rule, record) })
    and (every leg in @guesses { is_faithful(leg, rule, record) })
}

pub spec fn stays_sound(before: Job, after: Job, rule: Rule) -> Bool {
  every record: Record {
    if before.is_sound(rule, record) { after.is_sound(rule, record) }
  }
}

pub fn Job.new(assignment: Assignment) -> Job {
  claim every rule: Rule {
    every record: Record { result.is_sound(rule, record) }
  }

  Job {
    chunk: assignment.chunk,
    next: assignment.next,
    margin_start: assignment.margin_start,
    excerpt: none,
    ticks_spent: 0,
    known: none,
    confirmed: [],
    guesses: Deque(),
  }
}

// A split may have made the chunk shorter.
pub fn Job.update(edit self, assignment: Assignment) {
  claim every rule: Rule { stays_sound(old self, self, rule) }

  @chunk = assignment.chunk
  @next = assignment.next
  while @guesses.last() is some(guess) and guess.span.from >= @chunk.to { @guesses.pop_back() }
}

pub fn Job.spend_tick(edit self) { @ticks_spent += 1 }

// Where the next scan starts, and the state that it assumes there.
fn Job.position(self) -> Checkpoint {
  if @known is some(known) { return known }
  if @guesses.last() is some(guess) { return Checkpoint.after(guess) }
  Checkpoint { at: @chunk.from, open: none }
}

pub fn Job.has_work(self) -> Bool { @position().at < @chunk.to }

// Returns what to tell the next worker, once it's certain.
pub fn Job.handoff(self) -> Checkpoint? {
  if @known?.at == @chunk.to { @known } else { none }
}

// Once a chunk has been slow, this offers the later half of the blocks that are left.
pub fn Job.offer(self, config: Config) -> Offer? {
  if @ticks_spent < config.patience { return none }

  first_block = @position().at / config.block_size
  blocks_left = @chunk.to.ceil_div(config.block_size) - first_block
  if blocks_left < 2 { return none }

  Offer { chunk: @chunk, cut: (first_block + blocks_left / 2) * config.block_size }
}

fn Job.fetched_to(self) -> Size { @excerpt?.span.to else @margin_start }

// Returns the samples to ask for. The first request includes the margin.
pub fn Job.wanted(self, config: Config) -> Span? {
  from = @fetched_to()
  if from >= @chunk.to { return none }

  to = max(from, @position().at) + blocks_per_fetch * config.block_size
  Span { from, to: min(to, @chunk.to) }
}

pub fn Job.add_samples(edit self, config: Config, piece: Piece) {
  claim every rule: Rule {
    every record: Record {
      if (old self).is_sound(rule, record) and piece.is_from(record) { @is_sound(rule, record) }
    }
  }

  if not (piece.span.from == @fetched_to() < @chunk.to) { return }

  if edit @excerpt is some(excerpt) {
    excerpt.extend(piece)
  } else {
    @excerpt = Excerpt(piece, config.rule.short)
  }
}

// A handoff can't skip any of the chunk, since the legs before it might never reach the post.
pub fn Job.learn_handoff(edit self, handoff: Checkpoint) {
  claim every rule: Rule { stays_sound(old self, self, rule) }

  if handoff.at == @chunk.from and @known is none { @advance_to(handoff) }
}

// The post's frontier stands in for a handoff that was lost, and skips what's already published.
pub fn Job.learn_frontier(edit self, frontier: Checkpoint, margin_start: Size) {
  claim every rule: Rule { stays_sound(old self, self, rule) }

  @confirmed.retain(leg => leg.span.to > frontier.at)
  if not @chunk.has(frontier.at) { return }
  if @known is some(known) and known.at >= frontier.at { return }

  if @fetched_to() < margin_start {
    @margin_start = margin_start
    @excerpt = none
  }

  @advance_to(frontier)
}

// Takes a checkpoint as true, and confirms the guesses that follow from it.
fn Job.advance_to(edit self, checkpoint: Checkpoint) {
  claim every rule: Rule { stays_sound(old self, self, rule) }

  var known = checkpoint
  while @guesses.first() is some(guess) {
    if known.leads_into(guess) {
      known = Checkpoint.after(guess)
      @confirmed.push(Frozen.of(guess))
    } else if guess.span.from >= known.at {
      break
    }

    @guesses.pop_front()
  }

  @known = known
}

// Scans the next block, and returns false if there's none or its samples haven't arrived.
pub fn Job.scan_block(edit self, config: Config) -> Bool {
  claim stays_sound(old self, self, config.rule)

  excerpt = @excerpt else return false
  start = @position()

  // Blocks are counted from the record's start, so that one worker's legs fit another's.
  block_end = (start.at / config.block_size + 1) * config.block_size
  block = Span { from: start.at, to: min(block_end, @chunk.to) }
  if not (block.from < block.to <= excerpt.span.to) { return false }

  leg = config.rule.scan(excerpt, block, start.open)
  if @known is none {
    @guesses.push_back(leg)
  } else {
    reached = Checkpoint.after(leg)
    @confirmed.push(Frozen.of(leg))
    @advance_to(reached)
  }

  true
}
