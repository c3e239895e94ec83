// The three goods in a whale, and what they're worth to someone.

pub type Good = meat | blubber | bone

// A heap of whole units.
pub data Goods { meat: Size = 0, blubber: Size = 0, bone: Size = 0 }

pub fn Goods.amount(self, good: Good) -> Size {
  match good {
    :meat => @meat
    :blubber => @blubber
    :bone => @bone
  }
}

pub fn Goods.add_one(edit self, good: Good) {
  match good {
    :meat => @meat += 1
    :blubber => @blubber += 1
    :bone => @bone += 1
  }
}

pub type Liking = Int where 0 <= it <= 9

// What one unit of each good is worth to a person.
pub data Tastes { meat: Liking, blubber: Liking, bone: Liking }

pub fn Tastes.liking(self, good: Good) -> Liking {
  match good {
    :meat => @meat
    :blubber => @blubber
    :bone => @bone
  }
}

pub fn Tastes.worth(self, goods: Goods) -> Int {
  claim result
    == @liking(:meat) * goods.amount(:meat)
      + @liking(:blubber) * goods.amount(:blubber)
      + @liking(:bone) * goods.amount(:bone)

  @meat * goods.meat + @blubber * goods.blubber + @bone * goods.bone
}

pub proof fn worths_add_up(heaps: [Goods], tastes: Tastes) {
  claim heaps.sum(heap => tastes.worth(heap))
    == tastes.meat * heaps.sum(heap => heap.amount(:meat))
      + tastes.blubber * heaps.sum(heap => heap.amount(:blubber))
      + tastes.bone * heaps.sum(heap => heap.amount(:bone))

  if heaps.size > 0 { worths_add_up(heaps[..heaps.size - 1], tastes) }
}

expect Tastes { meat: 6, blubber: 2, bone: 1 }.worth(Goods { meat: 1, blubber: 10, bone: 100 })
  == 126
