.figment {
  filter: drop-shadow(0 0 5px #9fe3ff);
  opacity: 0.8;
  animation: appear 0.9s, hover 2.6s 0.9s ease-in-out infinite alternate;
}

@keyframes hover {
  to { translate: 0 -4px; opacity: 0.62; }
}
