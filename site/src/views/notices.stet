// Says what was saved but couldn't be read, and offers its text.
import icons { Icon }
import ../state/notices

pub view Notices() {
  for i, notice in notices.showing key i {
    <div class="unread alert warning row" role="alert">
      <p>{notice.slot.complaint}</p>
      <button class="end" on.click={notices.download(notice)}>
        <Icon name={icons.download}/>"Download the saved text"
      </button>
      <button class="ghost" aria-label="Dismiss this notice" on.click={notices.dismiss(notice)}>
        "Dismiss"
      </button>
    </div>
  }
}
