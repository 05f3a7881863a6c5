// The two people who share a screen, and the names that they may go by.
import json { Json }
import unicode

pub const longest_name = 12

// Characters are counted as a reader would, so an emoji or an accented letter is one.
pub type Name = Text
  where it == unicode.trim(it) and 1 <= unicode.grapheme_count(it) <= longest_name

// The first named sells in the first deal.
pub data Friends is Json { first: Name, second: Name } where first != second

// An accented letter can be typed as one character or as two.
fn look_alike(one: Str, another: Str) -> Bool { unicode.nfc(one) == unicode.nfc(another) }

pub type Place = first | second
pub type NameProblem = blank(Place) | too_long(Place) | same

fn read_name(typed: Str, place: Place) -> Name {
  name = unicode.trim(typed)
  Name.of(name)
    else fail if name.is_empty() { NameProblem.blank(place) } else { NameProblem.too_long(place) }
}

pub fn Friends.named(first: Str, second: Str) -> Friends {
  (one, another) = (read_name(first, :first), read_name(second, :second))
  if look_alike(one, another) { fail NameProblem.same }
  Friends { first: one, second: another }
}

pub fn Friends.swapped(self) -> Friends { Friends { first: @second, second: @first } }
