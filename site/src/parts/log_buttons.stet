import ../rules/days { Day }
import ../today
import ./editor
import ./topics { TopicIcon }

// One button for each thing that can be logged on `day`. Only spells can be planned ahead.
pub view LogButtons(day: Day) {
  <div class="log-buttons" role="group" aria-label="Add to the diary">
    <div class="grid">
      for i, topic in topics.all key i {
        <button
          type="button"
          disabled={topic is :event(_) and day > today.day}
          on.click={editor.add(topic, day)}
        >
          <TopicIcon topic={topic}/>
          {topics.label(topic)}
        </button>
      }
    </div>
  </div>
}
