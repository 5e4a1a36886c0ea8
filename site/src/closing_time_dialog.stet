// Asks when a poll should close by itself, in the chair's own time zone.
import calls
import locale
import time { Date, TimeOfDay }
import widgets/dialog
import ./layout { Field }

pub view ClosingTimeDialog(
  heading: Str,
  accept: Str,
  current: Moment?,
  is_formal: Bool,
  on.choose: Moment?,
  on.close,
) {
  live on_the_clock = current.map(at => at + (locale.utc_offset(at) else 0s))
  live shown_day = @on_the_clock.map(at => time.date(at))
  live shown_hour: Text =
    @on_the_clock.map(at => hours_and_minutes(time.time_of_day(at))) else "20:00"

  // What's shown may not name `current`, since it has no seconds, and may occur twice in a night.
  fn choose(day: Date?, hour: TimeOfDay?) {
    is_as_shown = day == @shown_day and hour.map(hours_and_minutes) == @shown_hour
    await on.choose(if is_as_shown { current } else { closing_time(day, hour) })
  }

  <dialog.Dialog aria-label={heading} on.close={on.close()}>
    // allow(unchecked-edit): the caller sends a Seen of the time that this replaces.
    <form data-never-store="" on.submit={await choose(form)}>
      <h2>{heading}</h2>
      if is_formal {
        <p>
          "Choose when the vote closes. Everyone on the roll is told by mail, and after that the time can only be moved later."
        </p>
      } else {
        <p>"Choose when the poll closes by itself, or leave the day blank to close it by hand."</p>
      }
      <div class="row">
        <Field
          label="Closing day"
          name="day"
          type="date"
          value={@shown_day.map(day => "{day}") else ""}
        />
        <Field label="Closing time" name="hour" type="time" value={@shown_hour}/>
      </div>
      <footer>
        <button type="button" class="ghost" on.click={on.close()}>"Cancel"</button>
        <button class="primary">{accept}</button>
      </footer>
    </form>
  </dialog.Dialog>
}

fn closing_time(day: Date?, hour: TimeOfDay?) -> Moment? {
  chosen_day = try day
  chosen_hour = hour else fail calls.invalid("Choose a time of day too.", field: "hour")
  locale.moment_at(chosen_day, chosen_hour)
    else fail calls.invalid("Your browser doesn't know which time zone you're in.")
}

fn hours_and_minutes(clock: TimeOfDay) -> Text {
  "{clock.hour.zero_pad(2)}:{clock.minute.zero_pad(2)}"
}
