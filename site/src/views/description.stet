// How a father or a son builds, and what shelter that needs.
import ../traits { BubbleSize, Traits }

table weakness(size: BubbleSize) -> Str {
  :fine   => "Drips hardly matter to them, but they need very still water."
  :small  => "The current soon wears them out."
  :medium => "They need a little shelter from both drips and current."
  :large  => "A drip bursts many at once, so they need a roof."
  :huge   => "They shrug off the current, but one drip can wreck the raft."
}

pub view Description(traits: Traits) {
  <p class="description">
    <b>"{traits.habits()}."</b>
    <span>
      <b>"{traits.size.label} bubbles"</b>
      " that hold {traits.size.holds.with_noun("egg", "eggs")} each. {weakness(traits.size)}"
    </span>
  </p>
}
