// A list of wishes, each with its sign, which the panels and the question about a move share.
import ./rules/wishes { Wish }
import ./words/wants

pub view WishList(wishes: List<Wish>, words: fn(Wish) -> Text) {
  if not wishes.is_empty() {
    <ul class="wishes">
      for i, wish in wishes key i {
        <li class.unmet={not wish.is_met()} data-sign={wants.sign_of(wish)}>{words(wish)}</li>
      }
    </ul>
  }
}
