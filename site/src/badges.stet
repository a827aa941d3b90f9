// Small labels that mean the same on every screen.
import ../../share/directory { Importance, Stage }
import ../../share/handover { Row }

// Most services are standard, so those go unmarked.
pub view ImportanceBadge(importance: Importance) {
  if importance is not :standard {
    <span class="badge" class.primary={importance is :critical}>{importance.label}</span>
  }
}

// It's red if a service has no expert, and amber if it has one.
pub view ExpertsBadge(count: Int, children: view()) {
  <span class="badge" class.danger={count == 0} class.warning={count == 1}>children()</span>
}

pub view StageBadge(stage: Stage) {
  match stage {
    :confirmed => <span class="badge success">"Confirmed"</span>
    :waiting => <span class="badge warning">"Unconfirmed"</span>
    :learning => <span class="badge">"Learning"</span>
  }
}

pub view ProgressBadges(row: Row) {
  <span
    class="badge"
    class.success={row.progress is :done}
    class.warning={row.progress is :waiting}
  >
    {row.progress.label}
  </span>
  if row.is_overdue { " " <span class="badge danger">"Overdue"</span> }
}
