// The page's name, the date, and the buttons that apply to the whole day.
import icons { Icon }
import locale
import widgets/menus
import ../alerts
import ../today
import ./forms

pub view Masthead() {
  fn open_settings() {
    forms.open(:settings(today.day.agenda.rhythm, today.day.agenda.ends_at))
  }

  <header class="masthead">
    <img src="/icon.svg" alt="" width="26" height="26"/>
    <h1>"Pacer"</h1>
    <p class="muted wide-only">{locale.moment_date(today.dawn, :full)}</p>
    <div class="tools">
      <AlertsMenu/>
      <button class="ghost" aria-label="Rhythm" on.click={open_settings()}>
        <Icon name={icons.sliders_horizontal}/><span class="wide-only">"Rhythm"</span>
      </button>
      if today.day.is_running() {
        <button class="ghost" aria-label="Finish the day" on.click={today.run(:finish)}>
          <Icon name={icons.sunset}/><span class="wide-only">"Finish the day"</span>
        </button>
      }
    </div>
  </header>
}

view AlertsMenu() {
  <menus.Menu class="ghost" aria-label="Alerts">
    view label() {
      <Icon name={if alerts.chimes or alerts.notifies { icons.bell } else { icons.bell_off }}/>
      <span class="wide-only">"Alerts"</span>
    }
    <menus.CheckboxItem checked={alerts.chimes} on.click={alerts.set_chimes(not alerts.chimes)}>
      "Play a chime"
    </menus.CheckboxItem>
    <menus.CheckboxItem
      checked={alerts.notifies}
      on.click={alerts.set_notifies(not alerts.notifies)}
    >
      "Show a notification"
    </menus.CheckboxItem>
  </menus.Menu>
}
