.territory {
  display: flex;
  flex: 1;
  flex-wrap: wrap;
  align-items: center;
  gap: .2rem;
  min-width: 0;
  padding-block: .25rem;
}

.name { margin-inline-end: auto; overflow: hidden; text-overflow: ellipsis }
.badge { font-weight: normal }
.host .name { font-weight: 600 }
