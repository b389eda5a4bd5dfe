<!-- The cathedral, whose nave runs behind the mould. -->
<path class="shadow" d="M56 654 V330 L92 214 L128 330 V440 H260 V654z" filter="url(#soft)" opacity=".7"/>
<path class="card" d="M106 500 l12 -52 H270 V500z" style="fill:#f3f1eb"/>
<path class="score" d="M115 461 H270 M112 474 H270 M109 487 H270"/>
<path class="card" d="M106 500 H270 V650 H106z"/>
<path class="card shaded" d="M126 600 v-60 q0 -12 8 -18 q8 6 8 18 v60z M162 600 v-60 q0 -12 8 -18 q8 6 8 18 v60z M198 600 v-60 q0 -12 8 -18 q8 6 8 18 v60z"/>
<path class="card shaded" d="M104 316 l12 -10 V646 L104 656z M82 190 L102 316 l12 -10z"/>
<path class="card" d="M82 190 L102 316 H52z M48 316 H104 V656 H48z"/>
<path class="card" d="M45 316 v-14 l4 -16 l4 16 v14z M99 316 v-14 l4 -16 l4 16 v14z M45 314 h62 v5 H45z M45 404 h62 v4 H45z M45 500 h62 v4 H45z M41 656 V560 l7 -14 V656z"/>
<path class="score" d="M82 190 v-18 M76 178 h12" style="stroke:#8f897d;stroke-width:1.2"/>
<path class="card shaded" d="M59 394 v-38 q0 -17 17 -26 q17 9 17 26 v38z M64 656 v-34 q0 -14 12 -20 q12 6 12 20 v34z M72 574 v-36 l4 -7 l4 7 v36z"/>
<path d="M59 394 v-38 q0 -17 17 -26 q17 9 17 26 v38z M64 656 v-34 q0 -14 12 -20 q12 6 12 20 v34z" filter="url(#recess)"/>
<circle class="card shaded" cx="76" cy="454" r="18"/>
<path class="score" d="M58 454 h36 M76 436 v36 M63.3 441.3 l25.4 25.4 M88.7 441.3 l-25.4 25.4" style="stroke:#fff;stroke-width:1.8"/>
<circle class="card" cx="76" cy="454" r="5"/>
<path class="card" d="M59 350 h34 v3 H59z"/>
<!-- A street of houses. -->
<path class="shadow" d="M610 648 V566 H740 L772 536 L804 580 V650z" filter="url(#soft)" opacity=".7"/>
<path class="card" d="M620 590 H742 V648 H620z M690 548 h8 v16 h-8z"/>
<path class="card" d="M616 590 l14 -28 H742 V590z" style="fill:#f3f1eb"/>
<path class="card shaded" d="M784 574 l14 -11 V643 L784 654z"/>
<path class="card" d="M762 542 l14 -11 L800 564 L786 576z" style="fill:#e9e6de"/>
<path class="card" d="M740 654 V574 L762 542 L784 574 V654z"/>
<path class="card shaded" d="M758 564 h8 v9 h-8z M747 586 h9 v13 h-9z M768 586 h9 v13 h-9z M747 618 h9 v13 h-9z M766 654 v-30 h12 v30z M672 604 h9 v13 h-9z M696 604 h9 v13 h-9z M720 604 h9 v13 h-9z"/>
<!-- A tree, made of two slotted discs. -->
<path class="shadow" d="M780 681 q8 -14 24 -12 q2 8 -24 12z" filter="url(#close)"/>
<path class="card" d="M779.5 680 v-22 h3 v22z"/>
<circle class="card" cx="781" cy="648" r="15"/>
<path class="card" d="M781 633 q13 16 0 30z" style="fill:#e9e6de"/>
