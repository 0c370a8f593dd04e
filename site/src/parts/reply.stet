// The answer to a button that's in a form or beside one. A toast would lie over the form, so this
// takes its own room on the page.
import ../store { Reply }

pub view ReplyLine(id: HtmlName, shown: Reply?) {
  task bring_into_sight {
    run while shown is not none

    await next_draw()
    Window.scroll_into_view(id)
  }

  <div class="reply" role="status">
    if shown is some(reply) {
      <p id={id} class="alert" class.danger={reply.is_error} class.success={not reply.is_error}>
        {reply.text}
      </p>
    }
  </div>
}
