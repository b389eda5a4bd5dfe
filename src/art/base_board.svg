<rect x="30" y="104" width="780" height="616" rx="6" fill="url(#backdrop)"/>
<path class="shadow" d="M44 696 H796 v11 H44z" filter="url(#soft)"/>
<path class="card" d="M30 630 H810 V694 H30z" style="fill:#fbfaf7"/>
<path class="card" d="M30 694 H810 v9 H30z" style="fill:#efece5"/>
