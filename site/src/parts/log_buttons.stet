import ../rules/days { Day }
import ./editor
import ./topics { TopicIcon }

// One button for each thing that can be logged.
pub view LogButtons(day: Day) {
  <div class="log-buttons" role="group" aria-label="Add to the diary">
    for i, topic in topics.all key i {
      <button type="button" on.click={editor.add(topic, day)}>
        <TopicIcon topic={topic}/>
        {topics.label(topic)}
      </button>
    }
  </div>
}
