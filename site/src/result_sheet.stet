// An event's saved order and its history, to read.
import widgets/relative_time { RelativeTime }
import ../../share/points { participation_bonus }
import ../../src/sheet { Effect, Happening, Line, Step }
import ./house_tag { HouseAndClass }
import ./place_badge { PlaceBadge }

pub view FinishingOrder(lines: List<Line>) {
  <section class="wide">
    <h2>"Finishing order"</h2>
    if lines.is_empty() { <p class="empty">"No finishers have been entered yet."</p> }
    <ul class="list finishers">
      for line in lines key line.child.id {
        <li>
          <PlaceBadge place={line.place}/>
          <div>
            <a class="quiet" href="/children/{line.child.id}">{line.child.name}</a>
            <small><HouseAndClass child={line.child}/></small>
          </div>
          <span class="worth">
            <span class="points" class.spare={line.effect is :spare}>
              {line.points.with_noun("point", "points")}
            </span>
            <EffectNote effect={line.effect}/>
          </span>
        </li>
      }
    </ul>
  </section>
}

view EffectNote(effect: Effect) {
  match effect {
    :counts => {}
    :brings_bonus => <small class="success">"+{participation_bonus} bonus"</small>
    :displaces(lower) => <small>"Replaces a {lower}"</small>
    :spare => <small>"Not in best three"</small>
  }
}

table verb_for(what: Happening) -> Str {
  :entered      => "Entered"
  :cleared      => "Cleared"
  :confirmed    => "Confirmed"
  :corrected(_) => "Corrected"
  :reopened     => "Reopened"
}

pub view History(steps: List<Step>) {
  <section>
    <h2>"History"</h2>
    <ul class="list history">
      for i, step in steps key i {
        <li>
          <div>
            <b>"{verb_for(step.what)} by {step.staff_name}"</b>
            if step.what is :corrected(reason) { <small>"“{reason}”"</small> }
            <small><RelativeTime at={step.at} is_past={true}/></small>
          </div>
        </li>
      }
    </ul>
  </section>
}
