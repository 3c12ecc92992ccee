// The work that has to be done on existing rows: backfills, validations and purges.

part of staged

pub type Task = backfill | validate | purge

// A job lasts for one version, so a late report can't be credited to another attempt. It's for a
// process that runs that version, and which stops working on it before it reports a later one.
pub data Job is Json { task: Task, element: Text, version: Version }

pub type JobError = not_open(Job) | wrong_task(Job)

Job is Shown {
  fn text(self) -> Text { "{@task.name} {@element} at version {@version}" }
}

JobError is Shown {
  fn text(self) -> Text {
    match self {
      :not_open(job) => "the job to {job} is over, or can't start yet"
      :wrong_task(job) => "the job to {job} needs another kind of report"
    }
  }
}

// Returns the jobs that can be done now. They can all run at the same time.
pub fn Coordinator.jobs(self) -> List<Job> {
  claim every job in result { @is_open(job) }
  claim every job: Job {
    if @is_open(job) { result.has(job) }
  }

  elements = if @is_filling() { @unvalidated.keys_left.keys() } else { @unpurged.keys_left.keys() }
  prove every job: Job {
    if @is_open(job) { elements.has(job.element) }
  }

  candidates =
    elements.flat_map(element => Task.all.map(task => Job { task, element, version: @version() }))
  prove every job: Job {
    if job.version == @version() and elements.has(job.element) { candidates.has(job) }
  }

  candidates.filter(job => @is_open(job))
}

pub fn Coordinator.is_open(self, job: Job) -> Bool {
  job.version == @version() and match job.task {
    :backfill => @can_backfill(job.element)
    :validate => @can_validate(job.element)
    :purge => @can_purge(job.element)
  }
}

// There's no need to wait for the processes, since one that's behind is at write-only.
fn Coordinator.can_backfill(self, element: Str) -> Bool {
  @is_filling()
    and @unvalidated.keys_left.get(element) is some(keys)
    and not keys.is_empty()
    and not @unvalidated.blockers.is_blocked(element)
}

fn Coordinator.can_validate(self, element: Str) -> Bool {
  @is_filling() and @unvalidated.keys_left.get(element) is some(keys) and keys.is_empty()
}

fn Coordinator.is_filling(self) -> Bool { @status is :applying and @phase == :filling_new }

// A process that's behind may still write the element, which would undo the purge.
fn Coordinator.can_purge(self, element: Str) -> Bool {
  @unpurged.has(element)
    and @stage(element) == :delete_only
    and @fleet.is_caught_up()
    and not @unpurged.blockers.is_blocked(element)
}

// Returns the keys that a backfill or a purge has yet to cover, in order.
pub fn Coordinator.remaining_keys(self, job: Job) -> List<KeyRange> fails JobError {
  claim succeeds == (@is_open(job) and job.task != :validate)

  // A worker that's given no keys would report none, and the job would never end.
  claim if succeeds { not result.is_empty() }
  claim if succeeds {
    every key: List<u8> {
      result.any(range => range.has(key)) == not @counts_as_covered(job, key)
    }
  }

  claim if succeeds {
    every i in 1..result.size { result[i - 1].end is some(end) and end <= result[i].start }
  }

  if not @is_open(job) { fail :not_open(job) }
  match job.task {
    :backfill => @unvalidated.keys_left[job.element].ranges()
    :purge => @unpurged.keys_left[job.element].ranges()
    :validate => fail :wrong_task(job)
  }
}

// Records that a backfill or a purge has covered these keys. Ranges may come in any order, and may
// overlap.
pub fn Coordinator.report_covered(edit self, job: Job, keys: KeyRange) fails JobError {
  claim succeeds == ((old self).is_open(job) and job.task != :validate)
  claim if fails { identical(self, old self) }
  claim every element: Text {
    @counts_as_valid(element) == (old self).counts_as_valid(element)
  }

  claim every element: Text {
    every key: List<u8> {
      spec is_covered = succeeds and element == job.element and keys.has(key)
      @counts_as_filled(element, key)
          == ((old self).counts_as_filled(element, key) or (is_covered and job.task == :backfill))
        and @counts_as_purged(element, key)
          == ((old self).counts_as_purged(element, key) or (is_covered and job.task == :purge))
    }
  }

  if not @is_open(job) { fail :not_open(job) }
  match job.task {
    :backfill => @unvalidated.cover(job.element, keys)
    :purge => {
      prove every other, _ in @unpurged.keys_left {
        not @plan.dependencies_of(other).has(job.element)
      }

      @unpurged.cover(job.element, keys)
      if @unpurged.keys_left[job.element].is_empty() {
        @unpurged.finish(job.element, waiting: @plan.dependencies_of(job.element))
      }
    }
    :validate => fail :wrong_task(job)
  }
}

// Records that an element has passed validation.
pub fn Coordinator.report_valid(edit self, job: Job) fails JobError {
  claim succeeds == ((old self).is_open(job) and job.task == :validate)
  claim if fails { identical(self, old self) }
  claim if succeeds {
    every key: List<u8> { (old self).counts_as_filled(job.element, key) }
  }

  claim every element: Text {
    @counts_as_valid(element)
      == ((old self).counts_as_valid(element) or (succeeds and element == job.element))
  }

  claim covers_no_more(old self, self) and covers_no_more(self, old self)

  if not @is_open(job) { fail :not_open(job) }
  if job.task != :validate { fail :wrong_task(job) }
  @unvalidated.finish(job.element, waiting: @plan.dependents_of(job.element))
}
