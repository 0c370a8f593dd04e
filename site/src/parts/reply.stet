// The answer to a button that's in a form or beside one. A toast would lie over the form, so this
// takes its own room on the page.
import ../store

pub data Reply { text: Text, is_error: Bool }

// For a save that has just been made, and may have failed.
pub fn after_saving(news: Str) -> Reply {
  Reply { text: if store.is_unsaved { store.not_saved } else { news }, is_error: store.is_unsaved }
}

pub view ReplyLine(id: HtmlName, shown: Reply?) {
  task bring_into_sight {
    run while shown is not none

    await next_draw()
    Window.scroll_into_view(id)
  }

  <div class="reply" role="status">
    if shown is some(reply) {
      <p id={id} class="alert" class.danger={reply.is_error} class.success={not reply.is_error}>
        {reply.text}
      </p>
    }
  </div>
}
