// The happenings in a run that are worth telling someone who is following it.
import ./detector { Tremor }
import ./machine { Change }
import ./post { Grant }
import ./protocol { WorkerId }
import ./timeline { Timeline }

pub type News =
  | post_power(Change)
  | worker_power(WorkerId, Change)
  | granted(WorkerId, Grant)
  | handed_tremor(WorkerId, boundary: Size, Tremor)
  | published(Tremor)

pub fn News.describe(self, timeline: Timeline) -> Text {
  match self {
    :post_power(change) => "the post {change.name}"
    :worker_power(id, change) => "worker {id} {change.name}"
    :granted(id, :fresh(chunk)) => "worker {id} is given {chunk}"
    :granted(id, :taken_over(chunk)) => "worker {id} takes over {chunk} from a silent worker"
    :granted(id, :relieved(chunk)) =>
      "worker {id} takes over {chunk} from a worker that keeps restarting"
    :granted(id, :split_off(chunk)) => "worker {id} takes {chunk}, split from a slow chunk"
    :granted(id, :backed_up(chunk)) => "worker {id} also tries {chunk}, which is standing still"
    :granted(id, :won(chunk)) => "worker {id} takes over {chunk} from a worker that stood still"
    :handed_tremor(id, boundary, tremor) => "worker {id} is handed the tremor from {timeline.time_of(tremor.start)}, still open at {boundary}"
    :published(tremor) => {
      start = timeline.time_of(tremor.start)
      if tremor.break_at is some(at) {
        "the post publishes the tremor from {start}, interrupted at {timeline.time_of(at)}"
      } else {
        "the post publishes the tremor from {start} to {timeline.time_of(tremor.last_loud)}"
      }
    }
  }
}
