// A plan's figures and its timeline, for the top of the plan's screen and of a dive's sheet.
import ../../share/plan { Plan }
import ../../share/wording { duration }
import ./pair_names { Labels }
import ./timeline { Legend, Timeline }

pub view Overview(plan: Plan, labels: Labels) {
  <div class="card stack overview">
    <dl class="stats">
      <div><dt>"Saved by sharing"</dt><dd class="lane-both">"{plan.saved_minutes()} min"</dd></div>
      <div><dt>"Planned"</dt><dd>{duration(plan.minutes())}</dd></div>
      <div><dt>"Spare"</dt><dd>{duration(plan.spare_minutes())}</dd></div>
      <div><dt>"On the bottom"</dt><dd>{duration(plan.bottom_minutes)}</dd></div>
    </dl>
    <Timeline plan={plan} labels={labels}/>
    <Legend labels={labels}/>
  </div>
}
