<path d="M74 353 h4 v4 q7 1 7.5 10 q.5 9 4.5 14 v2 H62 v-2 q4 -5 4.5 -14 q.5 -9 7.5 -10z" fill="#6c6a68"/>
<circle cx="76" cy="385" r="2.5" fill="#6c6a68"/>
