// How an event is shown, wherever it's listed.
import icons { Icon }
import locale
import ../../src/events { Details, Kind, Stage }

pub table kind_label(kind: Kind) -> Str {
  :race  => "Race"
  :throw => "Throwing event"
}

// Gives a line such as "9:30 AM · Track", or else the kind of event.
pub fn when_and_where(details: Details) -> Text {
  var parts = List<Text>()
  if details.starts is some(starts) { parts.push(locale.time(starts)) }
  if not details.location.is_blank() { parts.push(details.location) }
  if parts.is_empty() { Text(kind_label(details.kind)) } else { parts.join(" · ") }
}

pub view KindIcon(kind: Kind) {
  <span class="kind-icon" role="img" aria-label={kind_label(kind)}>
    match kind {
      :race => <Icon name={icons.footprints}/>
      :throw => <Icon name={icons.target}/>
    }
  </span>
}

pub table stage_label(stage: Stage) -> Str {
  :to_run     => "Still to run"
  :to_confirm => "With the head judge"
  :confirmed  => "Confirmed"
}

pub view StageBadge(stage: Stage) {
  <span class="badge" class.warning={stage is :to_confirm} class.success={stage is :confirmed}>
    {stage_label(stage)}
  </span>
}
