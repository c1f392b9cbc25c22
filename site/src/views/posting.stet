// Posts the open notice as its next version, and chooses the earlier one to compare it with.
import icons { Icon }
import widgets/toasts
import ../desk
import ../phrases { say }
import ../rules/review

pub view PostingBar() {
  live can_post = review.is_ready(desk.notice) and not desk.edition.is_posted()

  <div class="posting">
    if desk.edition.since is some(since) {
      <label>
        {say(:changes_since)}
        <select value={since} on.change={desk.compare_with(value)}>
          for number in reverse 1..desk.edition.number() {
            <option value={number}>{say(:version(number))}</option>
          }
        </select>
      </label>
    }
    <button
      class.primary={not desk.edition.is_final and @can_post}
      disabled={not @can_post}
      on.click={post_and_report()}
    >
      <Icon name={icons.stamp}/>{say(:post(desk.versions.size + 1))}
    </button>
    if desk.edition.since is some(since) and desk.edition.changes is none {
      <small role="status">{say(:nothing_differs(since))}</small>
    }
  </div>
}

fn post_and_report() {
  match desk.post() {
    :posted => toasts.show(say(:posted(desk.versions.size)), kind: :success)
    :overtaken => toasts.show(say(:post_overtaken), kind: :warning)
    :unsaved => toasts.show(say(:post_unsaved), kind: :error)
  }
}
