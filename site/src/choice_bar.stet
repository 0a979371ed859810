// The run that someone has chosen, and who is in its way.
import icons { Icon }
import locale
import time { Date }
import ../../share/period { date_label, list_label }
import ../../src/good_days { Choice, Objector, Possible }
import ../../src/thanks { Thanks }

// `children` is for a button that acts on the run.
pub view ChoiceBar(start: Date, choice: Choice, on.choose: Date?, children: view()) {
  live tone: Literal = match choice {
    :possible(possible) if possible.objectors.is_empty() => "is-clear"
    :possible(possible) if possible.objectors.size == 1 => "is-near"
    else => "is-blocked"
  }

  <div id="choice" class="row choice {@tone}" tabindex="-1" role="group" aria-label="Chosen run">
    <div class="row steps">
      <button class="icon" aria-label="A day earlier" on.click={on.choose(start.plus_days(-1))}>
        <Icon name={icons.chevron_left}/>
      </button>
      <button class="icon" aria-label="A day later" on.click={on.choose(start.plus_days(1))}>
        <Icon name={icons.chevron_right}/>
      </button>
    </div>
    <div class="verdict" role="status">
      match choice {
        :passed => <strong>"{date_label(start)} has already passed."</strong>
        :does_not_fit => <strong>
          "A run from {date_label(start)} doesn’t fit the possible dates."
        </strong>
        :possible(possible) => <Verdict possible={possible}/>
      }
    </div>
    children()
  </div>
}

view Verdict(possible: Possible) {
  <strong>{possible.run.long_label()}</strong>
  if possible.objectors.is_empty() {
    <p>"Clear. Everyone has agreed, and nobody avoids these days."</p>
  }
  <Objections objectors={possible.objectors}/>
  <DaysUsed owed={possible.thanks}/>
  if not possible.also_booked.is_empty() {
    <p>"Also booked then: {locale.list(possible.also_booked)}."</p>
  }
}

pub view Objections(objectors: List<Objector>) {
  for objector in objectors { <p>"{objector.name} {objector.reasons.join(" and ")}."</p> }
}

pub view DaysUsed(owed: List<Thanks>) {
  for thanks in owed {
    <p class="thanks">"Uses days that {thanks.name} gave up: {list_label(thanks.days)}."</p>
  }
}
