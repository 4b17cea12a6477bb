.stage {
  position: relative;
  container-type: inline-size;
  overflow: hidden;
  border-radius: 18px;
  background: #171225;
}

canvas { display: block; width: 100%; }
