.badge {
  position: absolute;
  top: 0;
  left: 50%;
  translate: -50% -50%;
}
