import ./workload { Copies, Span }

fn job_after(take after: List<Int>, copies: Copies = 1, start: Span? = none) -> Job {
  Job { name: "t", copies, start, rounds: 1, after, steps: [:run(1)] }
}

test "a job finishes with its latest copy, which needn't be the last to do its work" {
  jobs = [job_after([], copies: 2), job_after([0])]
  var pipeline = Pipeline.new(jobs)
  expect pipeline.first_slot(1) == 2 and pipeline.begin(jobs, 0) == 0
  expect pipeline.finish_copy(jobs, 0, 0, 50).is_empty()
  expect pipeline.finish(0) is none and pipeline.begin(jobs, 1) is none
  expect pipeline.finish_copy(jobs, 0, 1, 30) == [1]
  expect pipeline.finish(0) == 50 and pipeline.begin(jobs, 1) == 50
}

test "a job is released once, by the last job that it's after, in whatever order they finish" {
  order = each([0, 1, 2], [0, 2, 1], [1, 0, 2], [1, 2, 0], [2, 0, 1], [2, 1, 0])
  jobs = [job_after([]), job_after([]), job_after([]), job_after([2, 0, 1])]
  var pipeline = Pipeline.new(jobs)
  for job in order[..2] {
    expect pipeline.finish_copy(jobs, job, job, 10 + job).is_empty()
      and pipeline.begin(jobs, 3) is none
  }

  expect pipeline.finish_copy(jobs, order[2], order[2], 10 + order[2]) == [3]
  expect pipeline.begin(jobs, 3) == 12
}

test "a job begins at its start if that's later" {
  jobs = [job_after([]), job_after([0], start: 9), job_after([0], start: 11)]
  var pipeline = Pipeline.new(jobs)
  expect pipeline.finish_copy(jobs, 0, 0, 10) == [1, 2]
  expect pipeline.begin(jobs, 1) == 10 and pipeline.begin(jobs, 2) == 11
}
