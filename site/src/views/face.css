.person-gus { --skin: #f6cfae; --hair: #dd3f34 }
.person-ada { --skin: #fbdcc2; --hair: #b4502a }
.person-ben { --skin: #e6b48a; --hair: #4d3320 }
.person-cleo { --skin: #b98059; --hair: #251a1a }
.person-grandma { --skin: #fbd9c8; --hair: #e9e6f2 }
.person-dev { --skin: #cf9a6b; --hair: #1f2230 }
.person-elsa { --skin: #fde3cf; --hair: #f3c63f }
.person-hank { --skin: #f2bfa2; --hair: #77706c }
.person-iris { --skin: #efcfa6; --hair: #7a4fb0 }

.skin { fill: var(--skin); transition: fill 0.2s }
.mood-green .skin, .tinge { fill: var(--envy) }
.rim { fill: none; stroke: #fffaf0; stroke-width: 4 }
.mood-green .rim { stroke: #c9ff9a }
.temper-contented .rim { stroke: var(--cure) }
.temper-stubborn .rim { stroke: #fffaf0 }
.half { fill: none; stroke: #5f8fd6; stroke-width: 5 }
.half.lit { stroke: var(--envy-dark) }
.hair { fill: var(--hair); stroke: rgb(0 0 0 / 0.25); stroke-linejoin: round }
.eye { fill: white }
.pupil { fill: var(--ink) }
.lens { fill: rgb(255 255 255 / 0.6); stroke: #a8547a; stroke-width: 1.6 }
.line { fill: none; stroke: var(--ink); stroke-width: 2.2; stroke-linecap: round }

.portrait {
  flex: none;
  width: var(--portrait-size, 2.5rem);
  overflow: visible;
  filter: drop-shadow(0 1px 1px rgb(0 0 0 / 0.35));
}
