<rect x="30" y="104" width="780" height="616" rx="6" fill="url(#backdrop)"/>
<path class="shadow" d="M50 700 H746 L796 656 V640 H120z" filter="url(#soft)"/>
<path class="card" d="M42 692 L110 636 H798 L742 692z"/>
<path class="card" d="M42 692 H742 v10 H42z" style="fill:#efece5"/>
<path class="card shaded" d="M742 692 L798 636 v10 L742 702z"/>
