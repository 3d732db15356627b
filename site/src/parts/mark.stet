// A repair's mark, if it has one.
import ../rules/dam { Mark }

pub view MarkBadge(mark: Mark?) {
  if mark is some(it) {
    <span class="badge mark" data-mark={it.name}>{it.label}</span>
  }
}
