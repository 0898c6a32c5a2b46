@media (max-width: 26rem) {
  .spare { display: none }
}
