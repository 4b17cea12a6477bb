// The season's nights, with the weather that's forecast for each.
import icons { Icon }
import ../advice
import ../device
import ../rules/dice { Weather }
import ../rules/season { Season, night_count }

pub view Calendar(now: Season) {
  <div class="calendar {device.stage.name}">
    <p>"Night " <b>"{now.night() + 1}"</b> " of {night_count}"</p>
    <ol aria-label="Forecast">
      for night, weather in now.forecast key night {
        summary = "Night {night + 1}: {advice.weather_name(weather)}"
        <li
          class={weather.name}
          class.past={night < now.night()}
          aria-current={night == now.night()}
          aria-label={summary}
          data-tip="{summary}. {advice.weather_effect(weather)}"
        >
          <WeatherIcon weather={weather}/>
        </li>
      }
    </ol>
  </div>
}

pub view WeatherIcon(weather: Weather) {
  match weather {
    :balmy => <Icon name={icons.sparkles}/>
    :cloudy => <Icon name={icons.cloud}/>
    :moonlit => <Icon name={icons.moon}/>
    :fog => <Icon name={icons.cloud_fog}/>
    :storm => <Icon name={icons.zap}/>
  }
}
