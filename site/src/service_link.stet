// A service's name in a list, which leads to its screen.
import ../../share/directory { Service }
import ./badges { ImportanceBadge }

pub view ServiceLink(service: Service) {
  <span>
    <a href="/services/{service.id}">{service.details.name}</a> " "
    <ImportanceBadge importance={service.details.importance}/>
  </span>
}
