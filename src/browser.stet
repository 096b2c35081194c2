// Which page of the review is open, and which pages are on either side of it.
import ./review { Crag, Review }

// The pages go round in a ring: the summary, one for each mark, and the crag's if she was cragfast.
// A mark's page shows one of its clues at a time. Marks and clues are both counted from 0.
pub type Topic = summary | mark(index: Size, clue: Size) | crag(Crag)

pub data Browser { review: Frozen<Review>, page: Topic = :summary }

pub fn Browser.next_page(self) -> Topic {
  match @page {
    :summary => @first_page_from(0)
    :mark(index, _) => @first_page_from(index + 1)
    :crag(_) => :summary
  }
}

pub fn Browser.previous_page(self) -> Topic {
  marks = @review.verdicts.size
  match @page {
    :summary => @crag_page() else @last_page_before(marks)
    :mark(index, _) => @last_page_before(index)
    :crag(_) => @last_page_before(marks)
  }
}

// Returns the same page, this many clues on. Its clues go round in a ring too.
pub fn Browser.with_clue_moved(self, clues_on: Int) -> Topic {
  :mark(index, clue) = @page else return @page
  clues = @review.verdicts[index].clues.size
  if clues == 0 { @page } else { :mark(index, (clue + clues_on).floor_mod(clues)) }
}

fn Browser.first_page_from(self, mark: Size) -> Topic {
  if mark < @review.verdicts.size { return :mark(mark, 0) }
  @crag_page() else :summary
}

fn Browser.last_page_before(self, mark: Size) -> Topic {
  if mark > 0 { :mark(mark - 1, 0) } else { :summary }
}

fn Browser.crag_page(self) -> Topic? { Topic.crag(try @review.crag) }
