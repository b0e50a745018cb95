// The page's questions and the plan, as tabs that each show their answer.
import widgets/tabs
import ./closure_state
import ./panels/jobs { PlanPanel }
import ./panels/journeys { Journeys }
import ./panels/shares { Shares }
import ./panels/works { WorksPanel }
import ./plan_state
import ./state { Topic }
import ./words

pub view Answers() {
  <div class="answers">
    <tabs.Tabs
      id="topics"
      class="topics"
      aria-label="Questions"
      items={Topic.all}
      selected={state.topic}
      on.select={state.show(value)}
    >
      view label(topic) {
        text = answer(topic)

        <span class="question">{topic.question}</span>
        <span class="answer" id="answer-{topic.name}" style.--length={text.char_count()}>
          {text}
        </span>
      }
    </tabs.Tabs>
    <tabs.Panel id="topics" class="box side">
      match state.topic {
        :journeys => <Journeys/>
        :tolls => <Shares/>
        :closure => <WorksPanel/>
        :plan => <PlanPanel/>
      }
    </tabs.Panel>
  </div>
}

fn answer(topic: Topic) -> Text {
  match topic {
    :journeys => words.trip_count(state.kept.trips)
    :tolls => words.euros(state.kept.cents)
    :closure => if closure_state.closed.is_empty() {
      "Pick a stretch"
    } else {
      closure_state.forecast.best.text()
    }
    :plan => words.job_count(plan_state.jobs.size)
  }
}
