li { flex-wrap: nowrap; align-items: baseline }
li > div { min-width: 0; overflow-wrap: anywhere }
li > span { white-space: nowrap }
q { display: block; font-style: italic }

/* The look would cut this off at one line. */
small { white-space: normal }
