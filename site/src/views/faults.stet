// The diner's bad habits, and the one that he has just been cured of.
import ../page/session
import ../spelling/alphabet { capitalized }

pub view Faults() {
  <section class="paper faults">
    <h2>"His faults, at present"</h2>
    <ul>
      for position, habit in session.news.habits key position {
        <li class.new={session.news.lesson?.picked_up == habit}>
          {capitalized(habit.description())}
        </li>
      }
      if session.news.lesson is some(lesson) {
        <li class="cured"><s>{capitalized(lesson.learned.description())}</s>" (cured)"</li>
      }
    </ul>
  </section>
}
