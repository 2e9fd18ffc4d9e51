import ./fixtures { span }

fn describe(news: News) -> Text { news.describe() }

// main.tests has the other kinds, in a run with no faults.
test describe {
  :post_power(:crashed)                => "the post crashed"
  :worker_power(2, :restarted)         => "worker 2 restarted"
  :granted(1, :taken_over(span(4, 8))) => "worker 1 takes over 4..8 from a silent worker"
  :granted(1, :relieved(span(4, 8)))   => "worker 1 takes over 4..8 from a worker that keeps restarting"
  :granted(1, :split_off(span(6, 8)))  => "worker 1 takes 6..8, split from a slow chunk"
}
