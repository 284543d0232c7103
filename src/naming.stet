// Chooses what a work is called, from the titles that its takes have for it.
import ./catalogs
import ./movements
import ./spelling
import ./takes { Take }
import ./titles
import ./tokens { Tokens }

// A work of one book says which it is, and a work of several isn't called after one of them.
pub fn title_of(all: [Take]) -> Text {
  title = best_title(all)
  match movements.books_in(all).values() {
    [] => title
    [only] => if titles.book_in(title) is none { "{title}, {spelling.best(only)}" } else { title }
    else => titles.without_book(title)
  }
}

// Only the surest takes have a say, and among them a title with a catalog number is preferred.
fn best_title(all: [Take]) -> Text {
  surest = all.map(each => authority(each)).max()
  written =
    all.filter_map(each => if authority(each) == surest { written_title(each) } else { none })
  cataloged = written.filter(title => not catalogs.find_all(Tokens(title)).is_empty())
  spelling.best(if cataloged.is_empty() { written } else { cataloged })
}

// How surely a take's title is that of the whole work. A lone "Marche turque, K. 331" may be any
// movement's nickname, and an excerpt's title may say that it's one.
fn authority(each: Take) -> (Int, Bool) {
  is_uncut = not each.entries.any(entry => entry.title.is_excerpt)
  if each.entries.any(entry => entry.title.says_movement()) { return (2, is_uncut) }
  (if movements.has_titles_as_names(each) { 1 } else { 0 }, is_uncut)
}

// A subtitle belongs in the title if the whole take has it.
fn written_title(each: Take) -> Text {
  title = each.entries[each.entries.find_where(entry => entry.title.says_movement()) else 0].title
  is_shared = each.entries.all(entry => entry.title.subtitle == title.subtitle)
  if is_shared and title.subtitle != "" { "{title.work}: {title.subtitle}" } else { title.work }
}

// A work can be found by any of its titles, even one that it would never be listed under.
pub fn spellings_of(all: [Take]) -> Text {
  var spellings = Set<Text>()
  for each in all {
    spellings.add(written_title(each))
    for entry in each.entries {
      spellings.add(entry.title.work)
      if entry.title.book is some(book) { spellings.add(book.written) }
    }
  }

  spellings.keys().join(" ")
}
