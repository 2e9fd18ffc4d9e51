// The monitoring post's rules. It has the record, hands out chunks and keeps the catalog. It only
// speaks when it's spoken to, so all the retrying is left to the workers.
//
// All of its state stands for what it saves before it replies, so a restart costs it only the
// messages that arrive while it's down.
import ./catalog { Catalog }
import ./detector { Leg, Rule }
import ./excerpt { Piece }
import ./plan { Chunk, Lease, Plan }
import ./protocol { Config, Offer, Orders, Status, ToPost, ToWorker, WorkerId }
import ./record { Record, Span }

// Workers hold a chunk's samples until it's published, so they mustn't run far ahead of the
// catalog.
const active_chunks_per_worker = 2

// A worker that isn't heard for this many ticks may lose its chunks. If it's alive after all, two
// workers may report the same legs, and the catalog takes whichever come first.
const max_silence = 100

// A worker that keeps restarting is never silent, and may never get anything done. So after this
// many setbacks, the chunk that the catalog is waiting for goes to a worker that's been up longer.
const max_setbacks = 3

// A worker can stay in touch and still get nowhere. So once the catalog has stood still for longer
// than this, other workers may scan the chunk that it's waiting for, as backups. Its worker may
// only be slow, and a backup may be stuck too, so nobody loses the chunk until the catalog grows.
const max_standstill = 200

// What the post remembers of a worker's last status.
type Contact { heard_at: Int = 0, started_at: Int = 0, offer: Offer? = none }

// A chunk that the post has just given to a worker.
pub type Grant =
  | fresh(Span)
  | taken_over(Span)
  | relieved(Span)
  | split_off(Span)
  | backed_up(Span)  // Its own worker keeps it too.
  | won(Span)        // A backup has added to the catalog first.

pub data Answer { reply: ToWorker, grant: Grant? }

pub type Post {
  config: Config,
  pub readonly catalog: Catalog,
  pub readonly plan: Plan,
  revision: Int,  // That of the last orders that were sent.
  uptime: Int,    // The post's only clock, so that its own outages aren't held against the workers.
  contacts: List<Contact>,
  setbacks: Int,           // Restarts of the awaited worker, since the catalog last grew.
  grew_at: Int,            // The uptime at which it last grew.
  backups: Set<WorkerId>,  // Those that were called since then.
  pub readonly reassigned: Int,
  pub readonly splits: Int,
}
  // Nothing that the post is told makes it change or withdraw a finished or interrupted tremor.
  claim every method { (old @catalog.ended).is_prefix_of(@catalog.ended) }

pub fn Post.new(config: Config) -> Post {
  Post {
    config,
    catalog: Catalog(),
    plan: Plan(),
    revision: 0,
    uptime: 0,
    contacts: List.filled(config.workers, Contact {}),
    setbacks: 0,
    grew_at: 0,
    backups: Set(),
    reassigned: 0,
    splits: 0,
  }
}

pub fn Post.tick(edit self) { @uptime += 1 }

pub fn Post.receive(
  edit self,
  record: Frozen<Record>,
  sender: WorkerId,
  message: ToPost,
) -> Answer {
  claim result.reply.is_truthful(record)

  // A chunk that stands still only moves when the catalog grows, so it can't go around for good.
  claim if result.grant is some(:won(_)) { @catalog.frontier.at > old @catalog.frontier.at }
  claim if result.grant is some(:backed_up(_)) { @plan.chunks == old @plan.chunks }

  claim every rule: Rule {
    if (old @catalog).matches_single_pass(rule, record) and message.is_truthful(rule, record) {
      @catalog.matches_single_pass(rule, record)
    }
  }

  match message {
    :fetch(span) => Answer { reply: :samples(Piece(record, span)), grant: none }
    :status(status) => @answer_status(record, sender, status)
  }
}

fn Post.answer_status(edit self, record: Record, worker: WorkerId, status: Status) -> Answer {
  @note_contact(worker, status)

  @revision += 1
  lease = Lease { worker, revision: @revision }
  grant = @publish(status.legs, lease)
    else @give_work(record.size(), status, lease)
    else @call_backup(worker, status.pace)

  orders = Orders {
    revision: @revision,
    frontier: @catalog.frontier,
    margin_start: @config.rule.margin_start(record, @catalog.frontier.at),
    assignments: @plan.assignments(
      worker,
      @backups.has(worker),
      time => @config.rule.margin_start(record, time),
    ),
  }

  Answer { reply: :orders(orders), grant }
}

// Adds the legs that continue the catalog. If they're a backup's, it has won the chunk.
fn Post.publish(edit self, legs: [Frozen<Leg>], lease: Lease) -> Grant? {
  claim if result is some(grant) {
    grant is :won(_) and @catalog.frontier.at > old @catalog.frontier.at
  }

  covered = @catalog.frontier.at
  for leg in legs { @catalog.consider(leg) }
  if @catalog.frontier.at <= covered { return none }

  has_won = @backups.has(lease.worker) and @awaited_worker() != lease.worker
  grant: Grant? = if has_won { :won(@reassign(0, lease)) } else { none }
  @setbacks = 0
  @grew_at = @uptime
  @backups.clear()
  @plan.retire_before(@catalog.frontier.at)
  grant
}

fn Post.give_work(edit self, record_size: Size, status: Status, lease: Lease) -> Grant? {
  if @should_relieve(lease.worker) {
    :relieved(@reassign(0, lease))
  } else if @is_stranded() or @needs_work(lease.worker, status) {
    @find_work(record_size, lease)
  } else {
    none
  }
}

// A backup puts its own chunks aside, so it has to be one that could have scanned two blocks by
// now. Then workers that are all slow, or all on a slow link, go on working side by side.
fn Post.call_backup(edit self, worker: WorkerId, pace: Int) -> Grant? {
  awaited = try @plan.active().first()
  if awaited.lease.worker == worker or @backups.has(worker) { return none }

  // Each backup fetches the margin, so there's one at first, then four, nine and so on. That still
  // soon reaches the one good worker among a thousand.
  round = 1 + @backups.size.isqrt()
  if @uptime - @grew_at <= max(round * max_standstill, 2 * pace) { return none }

  @backups.add(worker)
  :backed_up(awaited.span)
}

fn Post.note_contact(edit self, worker: WorkerId, status: Status) {
  // A status from before the worker's last restart may arrive after a newer one.
  started_at = max(status.started_at, @contacts[worker].started_at)
  if started_at > @contacts[worker].started_at and @awaited_worker() == worker { @setbacks += 1 }
  @contacts[worker] = Contact { heard_at: @uptime, started_at, offer: status.offer }
}

// Returns the worker that has the chunk that the catalog is waiting for.
fn Post.awaited_worker(self) -> WorkerId? { @plan.active().first()?.lease.worker }

// The chunk only moves toward workers that have been up longer, so one that keeps running keeps it.
fn Post.should_relieve(self, worker: WorkerId) -> Bool {
  @setbacks >= max_setbacks
    and @awaited_worker() is some(awaited)
    and @contacts[worker].started_at < @contacts[awaited].started_at
}

// A worker that hasn't yet heard about one of its chunks only thinks that it's idle.
fn Post.needs_work(self, worker: WorkerId, status: Status) -> Bool {
  status.is_idle and not @plan.active().any(chunk => {
    chunk.lease.worker == worker and chunk.lease.revision > status.revision
  })
}

fn Post.is_silent(self, worker: WorkerId) -> Bool {
  @uptime - @contacts[worker].heard_at > max_silence
}

// The chunk that the catalog is waiting for goes even to a busy worker. Guesses are lost in a
// restart, so a worker that keeps restarting might never become idle.
fn Post.is_stranded(self) -> Bool { @awaited_worker() is some(awaited) and @is_silent(awaited) }

// Returns where the chunk's worker has offered to split it, unless the offer is out of date.
fn Post.offered_cut(self, chunk: Chunk) -> Size? {
  offer = try @contacts[chunk.lease.worker].offer
  if offer.chunk == chunk.span and offer.cut > @catalog.frontier.at { offer.cut } else { none }
}

// Gives an active chunk to another worker, and returns its span.
fn Post.reassign(edit self, index: Size, lease: Lease) -> Span {
  @plan.reassign(index, lease)
  @reassigned += 1
  @plan.active()[index].span
}

// Gives a worker an abandoned chunk, or else a new one, or else part of the earliest slow one.
fn Post.find_work(edit self, record_size: Size, lease: Lease) -> Grant? {
  if @plan.active().find_where(chunk => @is_silent(chunk.lease.worker)) is some(index) {
    return :taken_over(@reassign(index, lease))
  }

  has_room = @plan.active().size < active_chunks_per_worker * @config.workers
  if has_room and @plan.end() < record_size {
    span = Span { from: @plan.end(), to: min(@plan.end() + @config.chunk_size, record_size) }
    @plan.add_chunk(span.to, lease)
    return :fresh(span)
  }

  // Each split adds a handoff to wait for, so with no room it's only worth it for the first chunk.
  for index in 0..if has_room { @plan.active().size } else { 1 } {
    cut = @offered_cut(@plan.active()[index]) else continue
    @plan.split(index, cut, lease)
    @splits += 1
    return :split_off(@plan.active()[index + 1].span)
  }

  none
}
