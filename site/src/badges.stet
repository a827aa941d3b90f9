// Small labels that mean the same on every screen.
import ../../share/directory { Importance }

// Most services are standard, so those go unmarked.
pub view ImportanceBadge(importance: Importance) {
  if importance is not :standard {
    <span class="badge" class.primary={importance is :critical}>{importance.label}</span>
  }
}
