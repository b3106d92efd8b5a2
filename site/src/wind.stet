// The wind, as it's drawn and as it's put in words.
import icons { Icon }

pub fn words_for(wind: Int) -> Text {
  if wind == 0 { return "none" }
  "{wind.abs()} m/s to the {if wind < 0 { "left" } else { "right" }}"
}

pub view Gusts(wind: Int) {
  <g class="gusts" class.leftward={wind < 0}>
    for i in 0..9 {
      <path
        d="M -110 {28 + i * 38} q 28 -7 55 0 t 55 0"
        style.animation-delay="{-(i * 2900 % 6700)}ms"
      />
    }
  </g>
}

pub view WindSign(wind: Int) {
  <p class="caption wind"><Icon name={icons.wind}/>"Wind {words_for(wind)}"</p>
}
