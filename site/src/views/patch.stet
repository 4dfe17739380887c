// The history of one patch of skin: every hair that it has grown, and where she was that day.
import ../paint/colors { fur_color }
import ../rules/calendar { date_of }
import ../rules/coat { Hair, Warmth, hairs_per_patch }
import ../rules/pigment { degrees }
import ../rules/skin { Patch, Region, region_of }
import ../rules/winter { Winter }
import ./swatch { Swatch }

fn story_of(hair: Hair, winter: Winter) -> Text {
  day = hair.grown_on else return "She was born with it, and it grew in the warmth of her mother."
  entry = winter.diary[day]
  wearing = if entry.wore_sweater { ", with her sweater on" } else { "" }
  where_she_was = "{entry.nap.pose.label} {entry.nap.bed.phrase(entry.bed_name)}{wearing}"
  "It grew on {date_of(day)} at {degrees(hair.warmth)}, while she was {where_she_was}."
}

pub view PatchStory(edit patch: Patch, winter: Winter, warmth: Warmth?, prefix: Literal) {
  // The hair that's being asked about, as its patch and its place in that patch's history.
  var asked: (Patch, Int)? = none

  live history = winter.coat.histories[@patch]
  live shown = match @asked {
    some((asked_patch, age)) if asked_patch == @patch and age < @history.size => age
    else => @history.size - 1
  }

  live shed = @history.size - hairs_per_patch

  <div class="story">
    <div class="row">
      <h2>"The ringed patch"</h2>
      <select aria-label="Region" value={region_of(@patch)} on.change={@patch = value.middle()}>
        for region in Region.all { <option value={region.name}>{region.label}</option> }
      </select>
    </div>
    <p class="muted">
      if warmth is some(today) {
        <span id="{prefix}skin">"Its skin is {degrees(today[@patch])} today."</span>
      }
      " Click her or use the arrow keys to pick another patch. Drag or hold Shift to turn her."
    </p>
    <div class="hairs" role="group" aria-label="Its hairs, from the oldest to the newest">
      for age, hair in @history key age {
        <button
          class="plain hair"
          class.shed={age < @shed}
          aria-label="Hair {age + 1}, {hair.shade()}% dark"
          aria-pressed={age == @shown}
          on.click={@asked = (@patch, age)}
        >
          <Swatch color={fur_color(hair.shade())}/>
        </button>
      }
    </div>
    <p id="{prefix}hair" class="told">
      <strong>
        "This hair {if @shown < @shed { "has been shed" } else { "is in her coat" }}. "
      </strong>
      {story_of(@history[@shown], winter)}
    </p>
  </div>
}
