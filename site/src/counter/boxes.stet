// The box that each question has, for gathering its small answers.
import ../shop
import ../trays { Grouping }

pub view GatheringBoxes() {
  <div class="boxes">
    for question in Grouping.all {
      <label>
        <input
          type="checkbox"
          checked={shop.gathered.boxes.is_ticked(question)}
          disabled={not shop.can_gather(question)}
          aria-describedby="small-answers"
          on.change={shop.set_box(question, checked)}
        />
        <span>"Gather small answers in {question.down(shop.sharing.poll).title}"</span>
      </label>
    }
    <p id="small-answers">"Two or more under 5% become “Other”."</p>
  </div>
}
