import icons { Icon }

pub view Guide() {
  <section aria-labelledby="guide-title">
    <h2 id="guide-title">"How we read a menu"</h2>
    <p>
      <Icon name={icons.utensils}/>
      "The number on each plate is how many mains that person could order at that hour."
    </p>
    <p>
      <Icon name={icons.arrow_right_left}/>
      "If a dish needs a swap, we name it, and its surcharge is already in the price."
    </p>
    <p>
      <Icon name={icons.circle_question_mark}/>
      "A secret sauce could be anything, so it never counts for someone with a restriction."
    </p>
    <p>
      <Icon name={icons.soup}/>
      "A dislike passes in broths, mild spices and some sauces, "
      "so an allergy never belongs under Dislikes alone."
    </p>
    <p>
      <Icon name={icons.chef_hat}/>
      "Recipes vary, so still tell the kitchen about any allergy."
    </p>
  </section>
}
