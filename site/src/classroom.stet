// The page's state. The rules for changing it are in rules/lesson.stet.
import ./rules/goal { Goal }
import ./rules/lesson { Lesson }
import ./rules/patterns { Pattern }

pub var lesson = Lesson(Pattern.two_huddles.flock(1), 9, :favor_black)

// The lesson changes with every slice of the search, and these spare the views most of that.
pub live flock = @lesson.flock()
pub live plan = @lesson.plan
pub live election = @lesson.election()

pub fn follow(goal: Goal) { @lesson.follow(goal) }
pub fn search_longer() { @lesson.search_longer() }

task search {
  run while @lesson.is_searching()

  loop {
    _ = await Window.next_frame()
    @lesson.work()
  }
}
