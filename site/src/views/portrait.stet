// A rival's face. The three share one head, and differ in what they wear.
import ../rules/rival { Rival }
import ./banter { Mood }

table brows(mood: Mood) -> Str {
  :calm     => "M36 44q5-3 10-1M54 43q5-2 10 1"
  :doubtful => "M36 45q5 0 10 1M54 41q5-5 10-1"
  :pleased  => "M36 43q5-4 10-1M54 42q5-3 10 1"
  :sour     => "M36 42q5 1 10 4M54 46q5-3 10-4"
}

table mouth(mood: Mood) -> Str {
  :calm     => "M44 66q6 3 12 0"
  :doubtful => "M44 67q6 0 12-2"
  :pleased  => "M42 64q8 8 16 0"
  :sour     => "M44 68q6-4 12 0"
}

pub view Portrait(rival: Rival, mood: Mood) {
  <svg class="portrait {rival.name} {mood.name}" viewBox="0 0 100 100" aria-hidden="true">
    if rival == :soraya {
      <path fill="#a82c3c" d="M22 52q-2-38 28-38t28 38q2 22 8 36h-72q6-14 8-36"/>
    }
    <path class="coat" d="M10 100q2-20 28-22h24q26 2 28 22z"/>
    <path class="skin" d="M42 68h16v11l-8 9-8-9z"/>
    <ellipse class="skin" cx="50" cy="52" rx="20.5" ry="24"/>
    match rival {
      :tobias => <Traveler/>
      :soraya => <Dealer/>
      :ilyas => <Appraiser/>
    }
    <g class="eyes"><circle cx="41" cy="51" r="2.2"/><circle cx="59" cy="51" r="2.2"/></g>
    <path class="nose" d="M50 52l-2.5 7h4"/>
    <path class="brows" d={brows(mood)}/>
    <path class="mouth" d={mouth(mood)}/>
  </svg>
}

view Traveler() {
  <path fill="#b4602c" d="M28 52q-3-16 6-20h32q9 4 6 20l-4-14h-36z"/>
  <path fill="#ecd08a" d="M31 31q1-19 19-19t19 19z"/>
  <path fill="#a3262c" d="M31.5 25h37l.5 6h-38z"/>
  <ellipse fill="#dcbb6c" cx="50" cy="33" rx="34" ry="4.5"/>
  <g fill="#eb9480"><circle cx="36" cy="61" r="3.5"/><circle cx="64" cy="61" r="3.5"/></g>
  <g fill="none" stroke="#5a4020" stroke-width="1.2">
    <circle cx="41" cy="51.5" r="6"/>
    <circle cx="59" cy="51.5" r="6"/>
    <path d="M47 51h6"/>
  </g>
}

view Dealer() {
  <path fill="#25161a" d="M29 54q-2-26 21-27q23 1 21 27q-4-14-21-21q-17 7-21 21"/>
  <path
    fill="none"
    stroke="#e6b44f"
    stroke-width="3.5"
    stroke-linecap="round"
    stroke-dasharray="0 6"
    d="M27 44q4-20 23-20t23 20"
  />
  <g fill="none" stroke="#f0c55e" stroke-width="1.8">
    <circle cx="29" cy="65" r="4.5"/>
    <circle cx="71" cy="65" r="4.5"/>
  </g>
}

view Appraiser() {
  <path fill="#ece7dc" d="M29 50q2 12 10 12q11-4 22 0q8 0 10-12q5 30-21 44q-26-14-21-44"/>
  <path fill="#27365e" d="M30 37l3-19q17-5 34 0l3 19q-20-5-40 0"/>
  <path fill="none" stroke="#e6b44f" stroke-width="1.5" d="M33 30l4-6 4 5 4-6 5 5 5-5 4 6 4-5 4 6"/>
  <g fill="none" stroke="#e6b44f">
    <circle cx="59" cy="51.5" r="6" stroke-width="2" fill="#ffffff40"/>
    <path d="M65 53q9 14 6 30"/>
  </g>
}
