.glass {
  position: relative;
  overflow: hidden;
  outline: none;
  border-radius: 12px;
  box-shadow: 0 0 0 1px #2b4543, 0 16px 70px rgb(40 130 115 / 0.16);
}

canvas { display: block; width: 100%; height: auto }
