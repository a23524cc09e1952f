// Filling the heap and searching for better plans, a little at a time.
part of lesson

// The search runs in slices that are short enough to fit between two frames.
const steps_per_slice = 60
const samples_per_slice = 5

pub fn Lesson.is_searching(self) -> Bool { @search is not none }
pub fn Lesson.progress(self) -> F64 { @search?.progress() else 1.0 }

pub fn Lesson.search_longer(edit self) {
  claim @leaders == old @leaders and @plan() == old @plan() and @goal() == old @goal()
  claim @is_searching()
  claim if old @is_searching() { identical(self, old self) }

  if @is_searching() { return }
  @search = Search(@leaders)
  @standing.await_search(@goal())
}

// Does the next slice of work, which is to fill the sample and then to search.
pub fn Lesson.work(edit self) {
  claim @district_count() == old @district_count()
  claim if old @reason() is :defending(goal) and not @is_searching() {
    @reason() == if @plan() == @leaders.best(goal).plan { :best_found(goal) } else { :held }
  } else {
    @goal() == old @goal()
  }

  claim if old @reason() is :awaiting(goal) {
    @reason() == if @is_searching() { :awaiting(goal) } else { :best_found(goal) }
  } else {
    @plan() == old @plan()
  }

  if not @sample.is_full() {
    for _ in 0..samples_per_slice {
      invariant @leaders.keep_or_beat_all(old @leaders)

      @sample_one()
    }

    return
  }

  var search = @search.take() else return
  search.advance(edit @leaders, steps_per_slice)
  if search.is_finished() { @standing.end_search(@leaders) } else { @search = search }
}

fn Lesson.sample_one(edit self) {
  claim @leaders.keep_or_beat_all(old @leaders)

  if not @sample.is_full() { @leaders.consider(@sample.grow()) }
}
