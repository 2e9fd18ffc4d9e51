import ./record { Span }

const chunk = Span { from: 4, to: 8 }

fn describe(news: News) -> Text { news.describe(Timeline()) }

// src/end_to_end/faults.tests has the other kinds.
test describe {
  :post_power(:crashed)           => "the post crashed"
  :worker_power(2, :restarted)    => "worker 2 restarted"
  :granted(1, :taken_over(chunk)) => "worker 1 takes over 4..8 from a silent worker"
  :granted(1, :relieved(chunk))   => "worker 1 takes over 4..8 from a worker that keeps restarting"
  :granted(1, :split_off(chunk))  => "worker 1 takes 4..8, split from a slow chunk"
  :granted(1, :backed_up(chunk))  => "worker 1 also tries 4..8, which is standing still"
  :granted(1, :won(chunk))        => "worker 1 takes over 4..8 from a worker that stood still"
}
