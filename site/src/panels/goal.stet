// The city's next milestone, and the news when one is reached.
import widgets/toasts
import ../game
import ../rules/milestones
import ../rules/world { Event }
import ../words

pub fn announce(events: [Event]) {
  for event in events {
    :reached(milestone) = event else continue
    toasts.show(
      "{milestone.news} It sends you {milestone.reward} silver.",
      kind: :success,
      duration: 9s,
    )
  }
}

pub view Goal() {
  live bought = game.world.demand(:city).bought

  <section class="goal panel" aria-label="Goal">
    if milestones.next(@bought) is some(milestone) {
      <h2>{milestone.label}</h2>
      <div class="bar">
        <i class="delivered" style.width="{@bought * 100 / milestone.ice}%"></i>
      </div>
      <p>"The city has had {words.weight(@bought)} of {words.weight(milestone.ice)}."</p>
      <small>"Try a plan before you build."</small>
    } else {
      <h2>"The city is never without ice"</h2>
      <p>"It has had {words.weight(@bought)}."</p>
    }
  </section>
}
