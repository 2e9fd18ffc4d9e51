// A worker's rules. Its machine calls `receive` for each message, `work` whenever it has time to
// scan a block, and `poll` on every tick.
import ./catalog { Checkpoint }
import ./detector { Rule }
import ./job { Job }
import ./protocol { Config, Orders, Packet, Status, ToWorker, WorkerId }
import ./record { Record }

const status_interval = 4
const fetch_timeout = 8

type Request { from: Size, sent_at: Int }

pub type Worker {
  id: WorkerId,
  config: Config,
  started_at: Int,
  revision: Int,
  jobs: List<Job>,  // In the record's order, which is also the order of urgency.
  last_fetch: Request?,
  next_status_at: Int,
  waited: Int,  // The ticks for which it has had work since it last scanned a block.
  pace: Int,    // The longest of those waits, which fades with each block.
}

pub spec fn Worker.is_sound(self, rule: Rule, record: Record) -> Bool {
  @config.rule == rule and every job in @jobs { job.is_sound(rule, record) }
}

pub spec fn stays_sound(before: Worker, after: Worker) -> Bool {
  every rule: Rule {
    every record: Record {
      if before.is_sound(rule, record) { after.is_sound(rule, record) }
    }
  }
}

pub fn Worker.new(id: WorkerId, config: Config, started_at: Int = 0) -> Worker {
  claim every record: Record { result.is_sound(config.rule, record) }

  Worker {
    id,
    config,
    started_at,
    revision: 0,
    jobs: [],
    last_fetch: none,
    next_status_at: 0,
    waited: 0,
    pace: 0,
  }
}

pub fn Worker.receive(edit self, message: ToWorker) {
  claim every rule: Rule {
    every record: Record {
      if (old self).is_sound(rule, record) and message.is_truthful(record) {
        @is_sound(rule, record)
      }
    }
  }

  match message {
    :samples(piece) => for edit job in @jobs { job.add_samples(@config, piece) }
    :handoff(handoff) => @learn_handoff(handoff)
    :orders(orders) => if orders.revision > @revision { @obey(orders) }
  }
}

fn Worker.learn_handoff(edit self, handoff: Checkpoint) {
  claim stays_sound(old self, self)

  for edit job in @jobs { job.learn_handoff(handoff) }
}

// Keeps the jobs that the orders still list, starts the new ones and drops the rest.
fn Worker.obey(edit self, orders: Orders) {
  claim stays_sound(old self, self)

  var jobs = List<Job>()
  for assignment in orders.assignments {
    invariant stays_sound(old self, self)

    held = @jobs.find_where(job => job.chunk.from == assignment.chunk.from)
    var job = if held is some(index) { @jobs.remove(index) } else { Job(assignment) }
    job.update(assignment)
    job.learn_frontier(orders.frontier, orders.margin_start)
    jobs.push(job)
  }

  @jobs = jobs
  @revision = orders.revision
}

fn Worker.current_job(self) -> edit Job? { @jobs.first_where(job => job.has_work()) }

// Scans one block, and returns false if there's none to scan yet.
pub fn Worker.work(edit self) -> Bool {
  claim stays_sound(old self, self)

  index = @jobs.find_where(job => job.has_work()) else return false
  if not @jobs[index].scan_block(@config) { return false }

  @pace = max(@waited, @pace - @pace / 8)
  @waited = 0
  true
}

// Returns the messages that are due.
pub fn Worker.poll(edit self, now: Int) -> List<Packet> {
  claim stays_sound(old self, self)
  claim every rule: Rule {
    every record: Record {
      if (old self).is_sound(rule, record) {
        every packet in result { packet.is_truthful(rule, record) }
      }
    }
  }

  if edit @current_job() is some(job) {
    job.spend_tick()
    @waited += 1
  }

  var packets = List<Packet>()
  if now >= @next_status_at {
    @next_status_at = now + status_interval
    packets = @pass_tremors_on()
    packets.push(:to_post(@id, :status(@status())))
  }

  if @current_job()?.wanted(@config) is some(wanted) and not @is_waiting_for(wanted.from, now) {
    @last_fetch = Request { from: wanted.from, sent_at: now }
    packets.push(:to_post(@id, :fetch(wanted)))
  }

  packets
}

fn Worker.is_waiting_for(self, from: Size, now: Int) -> Bool {
  @last_fetch is some(request) and request.from == from and now < request.sent_at + fetch_timeout
}

// Tells the holder of each following chunk which tremor is open at the boundary, or that none is.
fn Worker.pass_tremors_on(edit self) -> List<Packet> {
  claim stays_sound(old self, self)
  claim every packet in result { packet is :to_worker(_, :handoff(_)) }

  var packets = List<Packet>()
  for index in 0..@jobs.size {
    handoff = @jobs[index].handoff() else continue
    next = @jobs[index].next else continue
    if next == @id {
      @learn_handoff(handoff)
    } else {
      packets.push(:to_worker(next, :handoff(handoff)))
    }
  }

  packets
}

fn Worker.status(self) -> Status {
  Status {
    started_at: @started_at,
    revision: @revision,
    is_idle: @current_job() is none,
    pace: max(@pace, @waited),
    legs: @jobs.flat_map(job => job.confirmed),
    offer: @current_job()?.offer(@config),
  }
}
