// Small labels that mean the same on every screen.
import ../../share/directory { Importance, Stage }

// Most services are standard, so those go unmarked.
pub view ImportanceBadge(importance: Importance) {
  if importance is not :standard {
    <span class="badge" class.primary={importance is :critical}>{importance.label}</span>
  }
}

pub view StageBadge(stage: Stage) {
  match stage {
    :confirmed => <span class="badge success">"Confirmed"</span>
    :waiting => <span class="badge warning">"Unconfirmed"</span>
    :learning => <span class="badge">"Learning"</span>
  }
}
