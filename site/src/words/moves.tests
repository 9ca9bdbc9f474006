import ../rules/wishes { Errand }

const near = Errand { to: 0, minutes: 12, limit: 16 }

test foretell {
  Wish.school(:given(near))  => "Would gain a place at school, 12 minutes away"
  Wish.school(:full(near))   => "Would lose their place at school"
  Wish.orchard(:given(near)) => "Would gain an orchard, 12 minutes away"
  Wish.orchard(:full(near))  => "Would lose their orchard"
  Wish.room(2)               => "Would have room to breathe"
  Wish.room(3)               => "Would be hemmed in by 3 neighbors"
}
