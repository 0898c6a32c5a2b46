.badge.provisional { border: 1px dashed currentColor; background: none; font-style: italic }
button { margin-left: auto }
