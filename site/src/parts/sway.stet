// How far a repair's place could move if one shaky estimate is wrong.
import icons { Icon }
import ../analysis
import ../rules/dam { Id }

pub view SwayNote(repair: Id) {
  if analysis.sways.get(repair) is some(sway) {
    range = "#{sway.best} to #{sway.worst}"
    if analysis.all_doubts.first_where(it => it.step == sway.rests_on) is some(doubt) {
      <a class="sway rests" href="/shaky?step={doubt.step}" data-tip="It rests on “{doubt.name}”">
        <Icon name={icons.activity}/>"Shaky: {range}"
      </a>
    } else {
      <span class="sway" data-tip="Shaky estimates behind other repairs could move them past it">
        "Nudged: {range}"
      </span>
    }
  } else {
    <span class="sway holds" data-tip="No one shaky estimate moves it">"Holds its place"</span>
  }
}
