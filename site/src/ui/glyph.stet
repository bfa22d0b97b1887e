// Small pictures of controls.
import ../rules/controls { Kind }

// It's drawn inside an <svg>, in a square of 40 round the origin.
pub view Glyph(kind: Kind, positions: Int = 4) {
  match kind {
    :toggle => <Toggle tip={-12}/>
    :three_way => {
      <path class="mark" d="M-4 -17h8M-4 17h8"/>
      <Toggle tip={0}/>
    }
    :button => {
      <rect class="bezel" x="-15" y="-13" width="30" height="26" rx="4"/>
      <rect class="cap" x="-11" y="-9" width="22" height="18" rx="2.5"/>
    }
    :selector => {
      for at in 0..positions {
        <path class="mark" d="M0 -19v3" transform="rotate({at * 240 / (positions - 1) - 120})"/>
      }
      <circle class="knob" r="12"/>
      <path class="cap" d="M0 -15l4.5 7v21h-9v-21z" transform="rotate(-40)"/>
    }
    :encoder | :push_encoder => {
      <circle class="knurl" r="14.5"/>
      <circle class="knob" r="13"/>
      if kind == :push_encoder { <circle class="cap" r="6.5"/> }
    }
    :dial => {
      <path class="mark" d="M-12.7 12.7a18 18 0 1 1 25.4 0"/>
      <circle class="knob" r="12.5"/>
      <path class="pointer" d="M2 -3l5 -7"/>
    }
    :lamp | :dimmed_lamp => {
      <rect class="bezel" x="-18" y="-12" width="36" height="24" rx="3"/>
      <rect
        class="lens"
        class.dimmed={kind == :dimmed_lamp}
        x="-15"
        y="-9"
        width="30"
        height="18"
        rx="1.5"
      />
      <path class="legend" d="M-9 -3h18M-6 3h12"/>
    }
  }
}

view Toggle(tip: Int) {
  <path class="nut" d="M-13 0l6.5 -11.3h13l6.5 11.3l-6.5 11.3h-13z"/>
  <circle class="bezel" r="7.5"/>
  <path class="lever" d="M0 0V{tip}"/>
  <circle class="ball" cy={tip} r="5"/>
}

// A glyph that stands by itself, among text.
pub view Picture(kind: Kind, positions: Int = 4) {
  <svg class="picture" viewBox="-21 -21 42 42" aria-hidden="true">
    <Glyph kind={kind} positions={positions}/>
  </svg>
}
