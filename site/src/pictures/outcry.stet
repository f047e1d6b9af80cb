// What an overloaded llama has to say about it.

const outcries = ["Hmph!", "Pfft!", "Rude!", "Nope!", "As if!", "Honestly!", "¡Basta!"]

pub view Outcry(choice: Int) {
  <g transform="translate(0 -132)" aria-hidden="true">
    <g class="outcry">
      <path d="M-44-19H44a19 19 0 0 1 0 38H9L0 32-9 19H-44a19 19 0 0 1 0-38Z"/>
      <text y="7">{outcries[choice % outcries.size]}</text>
    </g>
  </g>
}
