import icons { Icon }

pub view HowToPlay() {
  <ol class="columns how-to-play">
    <li>
      <Icon name={icons.route}/>
      <h3>"The organizer builds a road"</h3>
      <p>"It has straights, bends and crests, each with a highest safe speed."</p>
    </li>
    <li>
      <Icon name={icons.pencil_line}/>
      <h3>"The navigator writes"</h3>
      <p>"They study the road, and pin a few words along it. Once handed over, the notes lock."</p>
    </li>
    <li>
      <Icon name={icons.eye_off}/>
      <h3>"The driver goes by the notes"</h3>
      <p>"They never see the road. They set a speed for every 100 m, and get one run."</p>
    </li>
    <li>
      <Icon name={icons.trophy}/>
      <h3>"Both watch the replay"</h3>
      <p>"Too fast is a slide and a penalty, and too slow is lost time. The lowest total wins."</p>
    </li>
  </ol>
}
