// How often each kind of mistake was made.
import ../rules/mistake { Mistake }

pub view Tally(mistakes: List<Mistake>) {
  live most = max(Mistake.all.map(kind => mistakes.count(it => it == kind)).max() else 0, 1)

  <dl class="tally">
    for kind in Mistake.all key kind.name {
      count = mistakes.count(it => it == kind)

      // Only someone who runs short of change can make this mistake.
      if kind == :misremembered and count == 0 { continue }
      <div class="tone-{kind.skill.name}" class.unmade={count == 0}>
        <dt>{kind.label}</dt>
        <dd><span class="bar" style.width="{count * 85 / @most}%"></span>"{count}"</dd>
      </div>
    }
  </dl>
}
